// Peak on Saturday: coach a weightlifting club from a garage to the Nationals.
import widgets/dialog
import ./bottom_bar { BottomBar }
import ./career
import ./club_screen/club_screen { ClubScreen, GoBar }
import ./help { Help }
import ./meet_screen/meet_screen { MeetScreen }
import ./review_screen { ReviewScreen }
import ./rules/calendar { season_of, seasons, week_in_season }
import ./words { dollars }

// Chance only picks a new career's seed. All the luck after that is worked out from it.
claim never uses Random except [career.new_seed]

// Every move is checked against what the coach was looking at, even one that's added later.
claim never uses Storage.set except [career.make_move]

view Page() {
  live meet = if career.game.board() is none { none } else { career.game.trip?.meet }
  live is_at_club = career.game.phase == :planning

  task start_each_screen_at_the_top {
    restart on @meet, career.game.phase == :season_over

    Window.scroll_to("top")
  }

  // The hall is dark, whatever the device prefers.
  <div class.dark={@meet is not none}>
    <TopBar/>
    if career.was_unreadable {
      <p class="alert warning" role="alert">
        "Your saved career couldn't be read, so this is a new one."
      </p>
    }
    if @meet is some(today) {
      <MeetScreen key={career.occasion} meet={today}/>
    } else if career.game.phase == :season_over {
      <ReviewScreen/>
    } else {
      <ClubScreen key={career.game.seed}/>
    }
    if @is_at_club or career.dropped_presses > 0 {
      <BottomBar>
        if career.dropped_presses > 0 {
          // With a new key, a screen reader announces it again.
          <p key={career.dropped_presses} id="dropped" class="alert warning" role="alert">
            "Another tab has changed the game, so that did nothing. You're now up to date."
          </p>
        }
        if @is_at_club { <GoBar/> }
      </BottomBar>
    }
    <dialog.ConfirmDialog/>
  </div>
}

view TopBar() {
  var shows_help = false
  live books = career.game.club.books

  <header id="top" class="top-bar">
    <h1><img src="/icon.svg" alt=""/>"Peak on Saturday"</h1>
    <dl>
      <div>
        <dt>"Season"</dt>
        <dd class="figure">"{season_of(career.game.week)} of {seasons}"</dd>
      </div>
      <div><dt>"Week"</dt><dd id="week" class="figure">{week_in_season(career.game.week)}</dd></div>
      <div><dt>"Won"</dt><dd id="won" class="figure">{dollars(@books.winnings())}</dd></div>
      <div><dt>"Cash"</dt><dd id="cash" class="figure">{dollars(@books.cash())}</dd></div>
    </dl>
    <button class="ghost" on.click={@shows_help = true}>"How to play"</button>
  </header>
  if @shows_help { <Help on.close={@shows_help = false}/> }
}
