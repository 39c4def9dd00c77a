// Spending the prize money: equipment, premises and new lifters.
import ../career
import ../drawing/figure { Portrait }
import ../drawing/furniture { GearPicture }
import ../rules/budget { Balance, budget, first_shortfall }
import ../rules/club { Recruit }
import ../rules/gear { Gear }
import ../words { dollars, short_in_week }

pub view Shop() {
  live balances = budget(career.game)

  <ul class="shop" tabindex="-1">
    for gear in Gear.all { <Item gear={gear} balances={@balances}/> }
  </ul>
}

// These are small, and are drawn larger in the shop than in the gym.
table frame(gear: Gear) -> Str {
  :laptop or :sensor              => "-55 -85 110 110"
  :bumpers or :ice_tub or :blocks => "-70 -118 140 140"
  else                            => "-100 -188 200 200"
}

view Item(gear: Gear, balances: List<Balance>) {
  live offer = career.game.club.offer(gear)
  live shortfall = if @offer == :for_sale {
    first_shortfall(balances, spending: gear.price)
  } else {
    none
  }

  <li id="gear-{gear.name}">
    <svg viewBox={frame(gear)} aria-hidden="true"><GearPicture gear={gear}/></svg>
    <h3>{gear.title}</h3>
    <p>{gear.effect}</p>
    <div class="offer">
      if @offer == :owned {
        <span class="badge success">"Owned"</span>
      } else {
        <button
          class="small"
          class.primary={@offer == :for_sale}
          aria-label="Buy the {gear.title.lower_ascii()}"
          aria-describedby={if @shortfall is not none { "risk-{gear.name}" }}
          disabled={@offer != :for_sale or career.train.running}
          on.click={career.buy(gear)}
        >
          {dollars(gear.price)}
        </button>
      }
      match @offer {
        :needs(first) => <small>"Needs the {first.title.lower_ascii()}"</small>
        :short_by(amount) => <small>"{dollars(amount)} short"</small>
        else => {}
      }
      if @shortfall is some(unpaid) {
        <small id="risk-{gear.name}" class="warning">
          "Would leave you {short_in_week(unpaid)}."
        </small>
      }
    </div>
  </li>
}

// The next recruit, and what's keeping them away.
pub view Doorstep(recruit: Recruit) {
  live name = recruit.person.full_name()
  live won = career.game.club.books.winnings()
  live is_keen = @won >= recruit.winnings

  // The button goes, and this Saturday moves up into its place, so the page hardly has to scroll.
  fn sign() {
    career.sign(recruit.person)
    Window.focus("this-saturday")
    Window.scroll_into_view("this-saturday")
  }

  <div class="doorstep" class.keen={@is_keen}>
    <Portrait person={recruit.person} mood={if @is_keen { :glad } else { :calm }}/>
    <p id="recruit">
      if not @is_keen {
        "{@name} will ask to join once the club has won {dollars(recruit.winnings - @won)} more."
      } else if career.game.club.is_full() {
        "{@name} wants to join, but there's no room. Buy bigger premises."
      } else {
        "{@name} has heard of your winnings, and wants to join."
      }
    </p>
    if not @is_keen {
      <progress
        aria-label="Winnings toward a recruit"
        value={@won}
        max={recruit.winnings}
      ></progress>
    } else if not career.game.club.is_full() {
      <button class="primary" on.click={sign()}>"Sign {recruit.person.first_name}"</button>
    }
  </div>
}
