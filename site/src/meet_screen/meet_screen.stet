// Saturday: the platform, the scoreboard and the coach's calls.
import widgets/dialog
import ../career
import ../drawing/arena { Platform, Podium }
import ../drawing/pose { standing }
import ../rules/advice { choices }
import ../rules/books { placings_from }
import ../rules/calendar { Meet }
import ../rules/card { Card }
import ../rules/judging { share }
import ../rules/scoreboard { Scoreboard }
import ../words { dollars, ordinal }
import ./board_table { BoardTable }
import ./call { Call }
import ./replay { Replay }

var watches_rivals = true

pub view MeetScreen(meet: Meet) {
  live is_rivals_turn = replay.playing is none
    and career.game.board()?.next_up() is some(card)
    and card.person.team != :ours

  task let_rivals_lift {
    run while @is_rivals_turn

    loop {
      await sleep(80ms)
      if @is_rivals_turn { replay.take_attempt(none, is_shown: @watches_rivals) }
    }
  }

  board = replay.board else return

  <main class="meet">
    <div class="column">
      if replay.playing is some(playing) {
        <Lifting meet={meet} playing={playing}/>
      } else if board.next_up() is some(card) {
        <Waiting key={board.turn()} meet={meet} board={board} card={card}/>
      } else {
        <Ceremony meet={meet} board={board}/>
      }
    </div>
    <div class="column">
      <div class="panel board">
        <BoardTable
          board={board}
          lifting={replay.playing?.card.person else board.next_up()?.person}
        />
      </div>
      <p id="purse" class="muted">
        "The first five win {meet.prizes.map(prize => dollars(prize)).join(", ")}. A tie goes to whoever got there first."
      </p>
      if not board.is_over() { <Pace/> }
    </div>
  </main>
}

view Heading(card: Card) {
  <header>
    <h2>{card.person.full_name()}</h2>
    <span id="round" class="eyebrow">
      "{card.lift().title}, attempt {card.series(card.lift()).attempts.size + 1} of 3"
    </span>
  </header>
}

view Waiting(meet: Meet, board: Scoreboard, card: Card) {
  live warm_up = share(career.game.warm_up(card.person), card.person, card.lift())
  live offered = choices(card, @warm_up)
  live is_ours = card.person.team == :ours
  var kilos = if @is_ours {
    @offered.cautious(@warm_up)
  } else {
    career.game.own_choice(board, card)
  }

  <Platform title={meet.title} person={card.person} pose={standing} kilos={@kilos} verdict={none}/>
  <section class="panel desk">
    <Heading card={card}/>
    if @is_ours {
      <Call
        board={board}
        card={card}
        warm_up={@warm_up}
        offered={@offered}
        kilos={edit @kilos}
        on.lift={replay.take_attempt(@kilos)}
      />
    }
  </section>
}

view Lifting(meet: Meet, playing: Replay) {
  live outcome = playing.attempt.outcome

  <Platform
    title={meet.title}
    person={playing.card.person}
    pose={playing.motion.pose_at(replay.seconds)}
    kilos={playing.attempt.kilos}
    verdict={if replay.is_decided { @outcome.is_good } else { none }}
  />
  <section class="panel desk">
    <Heading card={playing.card}/>
    <p id="verdict" role="status">
      if replay.is_decided {
        <b class="figure" class.danger={not @outcome.is_good}>
          if @outcome.is_good { "Good lift! " } else { "No lift. " }
        </b>
        {@outcome.remark}
      } else {
        <b class="figure muted">"{playing.attempt.kilos} kg…"</b>
      }
    </p>
  </section>
}

view Ceremony(meet: Meet, board: Scoreboard) {
  live placings = placings_from(board, meet, career.game.week)
  live prizes = @placings.sum(placing => placing.prize())
  live ranking = board.ranking().map(card => card.person)

  <Podium title={meet.title} winners={@ranking[..min(3, @ranking.size)]}/>
  <section class="panel desk">
    if @ranking.first() is some(winner) { <h2>"{winner.full_name()} wins"</h2> }
    <ul id="placings">
      for placing in @placings key placing.person {
        <li>
          <b>{placing.person.first_name}</b>
          match placing.place {
            none => " made no total."
            some(place) if placing.prize() == 0 => " is {ordinal(place)} with {placing.total} kg."
            some(
              place
            ) => " is {ordinal(place)} with {placing.total} kg, and wins {dollars(placing.prize())}."
          }
        </li>
      }
    </ul>
    <button class="primary home" autofocus on.click={await career.collect()}>
      if @prizes > 0 { "Collect {dollars(@prizes)} and go home" } else { "Go home" }
    </button>
  </section>
}

view Pace() {
  fn skip_to_the_end() {
    began = career.saves_seen
    if await dialog.confirm(
      "Skip to the end?",
      detail: "Your lifters will pick the rest of their own weights.",
      accept: "Skip",
    ) {
      replay.stop()
      career.let_finish(began)
    }
  }

  <div class="pace">
    <label>
      <input type="checkbox" role="switch" checked={edit @watches_rivals}/>"Watch the rivals lift"
    </label>
    <button class="ghost" on.click={await skip_to_the_end()}>"Skip to the end"</button>
  </div>
}
