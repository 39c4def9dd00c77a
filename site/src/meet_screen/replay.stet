// An attempt is decided and saved the moment that it's called, so a reload can't take it back. This
// then plays it out, and holds the result off the scoreboard until the referees have given it.
import ../career
import ../drawing/motion { Motion }
import ../rules/card { Attempt, Card, Kilos }
import ../rules/scoreboard { Scoreboard }

// The card and the board are as they were before the attempt.
pub data Replay { board: Scoreboard, card: Card, attempt: Attempt, motion: Motion }

pub var playing: Replay? = none
pub var seconds = 0.0

pub live is_decided = @playing is some(replay) and @seconds >= replay.motion.decided_at()

pub live board = if @playing is some(replay) and not @is_decided {
  replay.board
} else {
  career.game.board()
}

// Takes the next attempt, at the coach's weight or else at the lifter's own.
pub fn take_attempt(kilos: Kilos?, is_shown: Bool = true) {
  before = career.game.board() else return
  card = before.next_up() else return
  if not career.attempt(kilos) { return }

  attempt = career.game.board()?.attempt_on(before.turn()) else return
  if not is_shown { return }
  @playing = Replay { board: before, card, attempt, motion: Motion(card.lift(), attempt.outcome) }
  @seconds = 0.0
}

pub fn stop() { @playing = none }

task end_with_the_meet {
  restart on career.occasion

  stop()
}

// Rivals' lifts go faster, since there are so many of them.
const rivals_speed = 1.8

task play {
  run while @playing is not none
  restart on @playing?.attempt.turn

  var last_frame = await Window.next_frame()
  while @playing is some(replay) and @seconds < replay.motion.ends_at() {
    speed = if replay.card.person.team == :ours { 1.0 } else { rivals_speed }
    now = await Window.next_frame()

    // A hidden tab gets no frames, so a long gap counts as a short one.
    @seconds += speed * min(now - last_frame, 250.0) / 1000.0
    last_frame = now
  }

  stop()
}
