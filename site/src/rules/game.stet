// A whole career, and every move that the coach can make. A move that isn't allowed changes
// nothing.
import json { Json }
import ./body { Grams, Rates }
import ./books { owed, placings_from }
import ./calendar {
  Travel, Week, last_week_of_season, meet_in, season_of, seasons, week_in_season, weeks_per_season,
}
import ./card { Card, Kilos }
import ./chance { Luck, Seed, luck }
import ./club { Club }
import ./gear { Gear }
import ./judging { judge, odds, odds_are_honest, share }
import ./lifter { Lifter, no_two_lifters_are_alike, total_with }
import ./logbook { body_after, has_meets_only_on_saturdays, wear_on_saturday }
import ./people { Person }
import ./rivals
import ./scoreboard { Scoreboard, is_recorded }
import ./tactics
import ./training { Plan, Program, saturday }
import ./week { Bill, Trip, bill_for, cost_of_week, days_for, has_logged }

part later_weeks
part soundness
part proofs/game

pub type Phase = planning | competing(Scoreboard) | season_over
pub Phase is Json

pub type Game {
  pub readonly seed: Seed,
  pub readonly week: Week,
  pub readonly club: Club,
  // This is none in a week that has no meet.
  pub readonly trip: Trip?,
  // What's been booked for this season's later meets.
  later_trips: Map<Week, Trip> = Map(),
  pub readonly phase: Phase,
}
  // Every move has to keep these, even one that's added later.
  claim every pub method {
    if (old self).is_sound() { @is_sound() }
  }
  claim every pub method { follows(old self, self) }
  // Only playing out a week makes anyone stronger or weaker, or moves the calendar on.
  claim every pub method except [train, collect] { has_same_logs(old self, self) }
  claim every pub method except [train, collect, start_season] { @week == old @week }
  // Money only comes from a meet, and only goes on a week or a purchase.
  claim every pub method except [collect] {
    @club.books.placings == old @club.books.placings and @club.books.spent >= old @club.books.spent
  }
  claim every pub method except [train, buy] { @club.books.spent == old @club.books.spent }
  // Equipment has to be bought, and lifters have to be signed.
  claim every pub method except [buy] { @club.gym == old @club.gym }
  claim every pub method except [sign] { @club.lifters.size == old @club.lifters.size }
  // The week that's finished after a meet is the one that was paid for before it.
  claim every pub method except [collect] {
    if old @phase is :competing(_) { has_same_week(old self, self) }
  }
  // No other move goes from planning to a meet or a review, or back, so no week is played twice.
  claim every pub method except [train, call, let_lift, let_finish, collect, start_season] {
    @phase == old @phase
  }
  // Only an attempt changes the scoreboard.
  claim every pub method except [call, let_lift, let_finish, collect] {
    if old @phase is :competing(_) { @phase == old @phase }
  }
  // The season that's shown is the season that's played. Only planning changes what a week holds.
  claim every pub method except [
    set_plan,
    set_entered,
    set_travel,
    pencil,
    rub_out,
    make_usual,
    set_booked,
    book_travel,
  ] {
    if (old self).is_sound() { keeps_to_the_season(old self, self) }
  }
  // A usual plan stays usual, through meets and into the next season, until the coach replaces it.
  claim every pub method except [set_plan, set_entered, make_usual] {
    if (old self).is_sound() { keeps_the_usual_plans(old self, self) }
  }
  // Only planning ahead changes what's planned ahead. Nothing that's done to this week does.
  claim every pub method except [pencil, rub_out, make_usual, set_booked, book_travel] {
    if (old self).is_sound() and @week == old @week { keeps_what_is_planned_ahead(old self, self) }
  }
  claim every pub method except [set_guess] {
    every i, was in old @club.lifters { @club.lifters[i].guess == was.guess }
  }

pub Game is Json

pub fn Game.new(seed: Seed) -> Game {
  claim result.is_sound() and result.has_nothing_planned()

  Game { seed, week: 0, club: Club(seed), trip: trip_in(0), phase: :planning }
}

// Reads a career that this version saved, or an earlier one.
pub fn read_save(text: Str) -> Game? {
  var game = try json.try_decode<Game>(text)
  for edit lifter in game.club.lifters { lifter.upgrade(game.week) }
  game
}

fn trip_in(week: Week) -> Trip? { Trip { meet: try meet_in(week) } }

// Monday to Friday

pub fn Game.set_plan(edit self, person: Person, plan: Plan) {
  claim every i, was in old @club.lifters {
    spec is_asked = was.person == person and old @phase == :planning
    not (old self).is_sound() or @club.lifters[i].plan == (if is_asked { plan } else { was.plan })
  }

  // Only a change at home, to a week that isn't pencilled, replaces the usual plan, and only until
  // the first later week that's been made usual.
  claim every i, was in old @club.lifters {
    spec replaces = was.person == person
      and old @phase == :planning
      and plan != was.plan
      and not was.is_pencilled
      and not old @is_entered(person)
    not (old self).is_sound() or every week: Week {
      @usual_for(@club.lifters[i], week)
        == (if replaces and not was.is_made_usual_by(week) {
          plan
        } else {
          (old self).usual_for(was, week)
        })
    }
  }

  if @phase == :planning and edit @club.lifter(person) is some(lifter) { lifter.plan = plan }
}

pub fn Game.set_guess(edit self, person: Person, guess: Rates) {
  if edit @club.lifter(person) is some(lifter) { lifter.guess = guess }
}

pub fn Game.is_entered(self, person: Person) -> Bool { @trip?.party.has(person) else false }

pub fn Game.has_entries(self) -> Bool { @trip is some(trip) and not trip.party.is_empty() }

pub fn Game.set_entered(edit self, person: Person, is_entered: Bool) {
  // The week keeps its six days. A withdrawal leaves them in pencil, unless they're the usual ones.
  claim every i, was in old @club.lifters {
    spec is_withdrawn = was.person == person and old @is_entered(person) and not @is_entered(person)
    not (old self).is_sound()
      or @club.lifters[i].plan == was.plan
        and if is_withdrawn and was.plan != (old self).usual_for(was, @week) {
          @club.lifters[i].is_pencilled
        } else {
          identical(@club.lifters[i], was)
        }
  }

  // A withdrawal changes no later week, nor the usual plan that next season starts with.
  claim if not is_entered and (old self).is_sound() {
    changes_no_other_week(old self, self, @week) and keeps_the_usual_plans(old self, self)
  }

  // Nobody else is entered or withdrawn.
  claim every other: Person {
    other == person or @is_entered(other) == old @is_entered(other)
  }

  claim if old @phase == :planning and old @club.has(person) and old @trip is some(was) {
    @is_entered(person) == (is_entered and (was.party.has(person) or was.party.size < 3))
  }

  if @phase != :planning or @club.lifter(person) is none { return }
  is_withdrawn = @is_entered(person) and not is_entered
  if edit @trip is some(trip) { trip.set_going(person, is_entered) }
  if is_withdrawn and edit @club.lifter(person) is some(lifter) { lifter.withdraw() }
}

pub fn Game.set_travel(edit self, travel: Travel) {
  claim if old @phase == :planning and old @trip is some(was) { @trip == Trip { ..was, travel } }

  if @phase == :planning and edit @trip is some(trip) { trip.travel = travel }
}

pub fn Game.buy(edit self, gear: Gear) -> Bool {
  claim result == (old @phase == :planning and old @club.offer(gear) == :for_sale)
  claim if result {
    @club.gym.owned == old @club.gym.owned + [gear]
      and @club.books.spent == old @club.books.spent + gear.price
  } else {
    identical(self, old self)
  }

  @phase == :planning and @club.buy(gear)
}

pub fn Game.sign(edit self, person: Person) -> Bool {
  claim result == (old @phase == :planning and old @club.would_join(person))
  claim if result { @club.has(person) } else { identical(self, old self) }

  // A recruit starts with nothing planned.
  claim if result and (old self).is_sound() {
    @club.lifters[@club.lifters.size - 1].has_nothing_pencilled()
      and every week: Week { not @is_going(person, week) }
  }

  @phase == :planning and @club.sign(person, @seed)
}

fn Game.programs(self) -> List<Program> { @club.lifters.map(lifter => lifter.program()) }

pub fn Game.bill(self) -> Bill { bill_for(@programs(), @trip) }

// Pays for the week and plays it out, stopping on Saturday morning if anyone is competing.
pub fn Game.train(edit self) -> Bool {
  claim result == (old @phase == :planning and old @bill().total() <= old @club.books.cash())
  claim if result {
    @club.books.cash() == old @club.books.cash() - old @bill().total()
  }

  claim if result {
    @club.books.spent == old @club.books.spent + cost_of_week(old @programs(), old @trip)
  }

  claim if not result { identical(self, old self) }

  // Everyone's log gains their plan as far as Friday if there's a meet to go to, or else the whole
  // week.
  claim if result {
    logs_days(old self, self, 0, if old @has_entries() { 5 } else { 7 })
  }

  claim if result { (@phase is :competing(_)) == old @has_entries() }
  claim if result and not old @has_entries() { has_ended_week(old self, self) }

  // A meet starts with empty cards. They go by the warm-ups, so the order gives no true ability
  // away.
  claim if result and @phase is :competing(board) {
    board.cards.all(card => card.attempts_taken() == 0) and every i in 1..board.cards.size {
      @warm_up(board.field()[i - 1]) <= @warm_up(board.field()[i])
    }
  }

  if @phase != :planning or not @club.books.pay(@bill().total()) { return false }
  @spend_days(0, saturday)
  prove if (old self).is_sound() { @is_sound_on_saturday() }
  if @trip is some(trip) and not trip.party.is_empty() {
    field = (trip.party + trip.meet.rivals(season_of(@week))).sorted_by(person => @warm_up(person))
    proof nobody_lifts_twice(self, trip, field)
    @phase = :competing(Scoreboard(field))
  } else {
    @finish_week()
  }

  true
}

// Whether each lifter has lived through these days of the week that was planned.
spec fn logs_days(before: Game, after: Game, from: Int, to: Int) -> Bool {
  after.club.lifters.size == before.club.lifters.size and every i, was in before.club.lifters {
    after.club.lifters[i].person == was.person
      and has_logged(was, after.club.lifters[i].log, before.trip, before.club.gym, from, to)
  }
}

fn Game.spend_days(edit self, from: Int, to: Int) {
  proved require 0 <= from < to <= 7
  claim logs_days(old self, self, from, to)
  claim every lifter in @club.lifters { lifter.is_read_truly() }
  claim every i, was in old @club.lifters { @club.lifters[i].differs_only_in_log(was) }
  claim identical(self, Game { ..old self, club: Club { ..old @club, lifters: @club.lifters } })

  for edit lifter in @club.lifters {
    for day in days_for(lifter.program(), @trip)[from..to] {
      lifter.spend_day(day.activity, @club.gym, @seed, journey: day.journey)
    }
  }
}

// Saturday

pub fn Game.board(self) -> Scoreboard? {
  if @phase is :competing(board) { board } else { none }
}

// The total that someone could really lift today.
fn Game.ability(self, person: Person) -> Grams {
  // For one of ours, it comes from their own rates and log, and never from a reading or a guess.
  claim every lifter in @club.lifters {
    if @club.is_sound(@seed) and lifter.person == person {
      result == total_with(person, body_after(lifter.rates, lifter.log))
    }
  }

  claim if @club.is_sound(@seed) and person.team != :ours {
    result == rivals.ability(person, @week)
  }

  @club.lifter(person)?.ability() else rivals.ability(person, @week)
}

// What someone believes that they can total today. Our own lifters go by their last reading.
pub fn Game.warm_up(self, person: Person) -> Grams {
  @club.lifter(person)?.reading() else rivals.ability(person, @week)
}

// The weight that this lifter would pick, left to themselves.
pub fn Game.own_choice(self, board: Scoreboard, card: Card) -> Kilos {
  claim result >= card.least()

  // A rival goes by the scoreboard and their own ability.
  claim if @club.is_sound(@seed) and card.person.team != :ours {
    result == tactics.choose(
      board,
      card,
      share(rivals.ability(card.person, @week), card.person, card.lift()),
    )
  }

  tactics.choose(board, card, share(@warm_up(card.person), card.person, card.lift()))
}

// Given the same scoreboard in the same week, a rival makes the same call. It doesn't depend on the
// seed, and so on luck to come, or on anything in the club's logs.
pub proof fn rivals_cannot_peek(one: Game, other: Game, board: Scoreboard, card: Card) {
  require one.week == other.week
  require one.club.lifter(card.person) is none and other.club.lifter(card.person) is none
  claim one.own_choice(board, card) == other.own_choice(board, card)
}

// The next lifter takes the coach's weight. The coach has no say over a rival's.
pub fn Game.call(edit self, kilos: Kilos) {
  claim match old @board()?.next_up() {
    some(card) if card.person.team == :ours and kilos >= card.least() =>
      has_lifted(old self, self, kilos)
    else => identical(self, old self)
  }

  if @board()?.next_up() is some(card) and card.person.team == :ours { @attempt(kilos) }
}

// The next lifter, whoever that is, picks a weight and takes it.
pub fn Game.let_lift(edit self) {
  claim if old @board() is some(board) and board.next_up() is some(card) {
    has_lifted(old self, self, (old self).own_choice(board, card))
  } else {
    identical(self, old self)
  }

  board = @board() else return
  @attempt(@own_choice(board, board.next_up() else return))
}

pub fn Game.let_finish(edit self) {
  claim terminates
  claim if old @board() is none {
    identical(self, old self)
  } else {
    @board()?.is_over() else false
  }

  while @board()?.next_up() is not none {
    decreases @board()?.attempts_left() else 0

    @let_lift()
  }
}

// Whether the next lifter has taken this weight, and nothing else has changed. It's judged by what
// they can really lift, with luck that's fixed by the seed, the lifter, the week and which attempt
// it is.
spec fn has_lifted(before: Game, after: Game, kilos: Kilos) -> Bool {
  (:competing(was), :competing(now)) = (before.phase, after.phase) else return false
  card = was.next_up() else return false
  if not identical(after, Game { ..before, phase: after.phase }) { return false }
  ability = share(before.ability(card.person), card.person, card.lift())
  fortune = luck(before.seed, card.person, 1000 + before.week * 6 + card.attempts_taken())
  is_recorded(was, now, kilos, judge(kilos, ability, fortune))
}

fn Game.attempt(edit self, kilos: Kilos) {
  // Whichever move gets here, a rival only ever takes their own choice of weight.
  proved require if @board() is some(board) and board.next_up() is some(card) {
    card.person.team == :ours or kilos == @own_choice(board, card)
  }

  claim match old @board()?.next_up() {
    some(card) if kilos >= card.least() => has_lifted(old self, self, kilos)
    else => identical(self, old self)
  }

  claim if (old self).phase is :competing(was) and @phase is :competing(now) {
    now == was or now.attempts_left() < was.attempts_left()
  }

  card = @board()?.next_up() else return

  // The first thousand occasions for luck are left for the logs' readings.
  occasion = 1000 + @week * 6 + card.attempts_taken()
  ability = share(@ability(card.person), card.person, card.lift())
  outcome = judge(kilos, ability, luck(@seed, card.person, occasion))
  if edit @phase is :competing(board) { _ = board.record(kilos, outcome) }
}

// Takes the prize money from a meet that's over, and goes home.
pub fn Game.collect(edit self) {
  // A meet can't be paid early, or twice.
  claim if not (old @board()?.is_over() else false) { identical(self, old self) }
  claim if @club.books != old @club.books { @board() is none }

  // One that's over is always paid, in full, and its results are kept.
  claim if (old self).is_sound() and old @board() is some(board) and board.is_over() {
    old @trip is some(trip)
      and @board() is none
      and @club.books.balance() == old @club.books.balance() + owed(board, trip.meet)
      and @club.books.placings
        == old @club.books.placings + placings_from(board, trip.meet, old @week)
  }

  // Saturday goes in the log as a meet for those who were entered, and as their session for the
  // rest.
  claim if old @board() is some(board) and board.is_over() and old @trip is not none {
    logs_days(old self, self, 5, 7) and has_ended_week(old self, self)
  }

  (some(board), some(trip)) = (@board(), @trip) else return
  if not board.is_over() { return }
  @club.books.add(placings_from(board, trip.meet, @week))
  @finish_week()
}

// Whether the game has gone on to the next week, or after the twelfth, to the season's review.
spec fn has_ended_week(before: Game, after: Game) -> Bool {
  if before.week % 12 == 11 {
    after.week == before.week and after.phase == :season_over
  } else {
    after.week == before.week + 1 and after.phase == :planning
  }
}

fn Game.finish_week(edit self) {
  claim @board() is none and identical(@club.books, old @club.books)
  claim logs_days(old self, self, 5, 7)
  claim identical(self, Game {
    ..old self,
    week: @week,
    trip: @trip,
    later_trips: @later_trips,
    phase: @phase,
    club: Club { ..old @club, lifters: @club.lifters },
  })

  claim has_ended_week(old self, self)
  claim follows(old self, self)
  claim if (old self).is_sound_on_saturday() { @is_sound() and keeps_to_the_season(old self, self) }
  claim if (old self).is_sound_on_saturday() { keeps_the_usual_plans(old self, self) }
  claim every i, was in old @club.lifters { @club.lifters[i].guess == was.guess }

  @spend_days(saturday, 7)
  prove if (old self).is_sound_on_saturday() { @has_sound_later_weeks() }
  @end_plans()

  if week_in_season(@week) == weeks_per_season { @phase = :season_over } else { @start_next_week() }
}

fn Game.end_plans(edit self) {
  claim identical(self, Game { ..old self, club: Club { ..old @club, lifters: @club.lifters } })
  claim if (old self).has_sound_later_weeks() {
    @is_between_weeks() and keeps_the_usual_plans(old self, self)
  }

  for edit lifter in @club.lifters { lifter.end_week(@trip?.party.has(lifter.person) else false) }
}

fn Game.start_next_week(edit self) {
  claim if (old self).is_between_weeks() { @has_sound_later_weeks() }
  claim if (old self).is_between_weeks() { keeps_to_the_season(old self, self) }
  claim if (old self).is_between_weeks() { keeps_the_usual_plans(old self, self) }

  @week += 1
  @trip = @later_trips.swap_remove(@week) else trip_in(@week)
  for edit lifter in @club.lifters { lifter.start_week(@week) }
  @phase = :planning
}

pub fn Game.is_over(self) -> Bool { @phase == :season_over and season_of(@week) == seasons }

pub fn Game.start_season(edit self) {
  claim if old @phase == :season_over and old @week < 24 {
    @week == old @week + 1 and @phase == :planning
  } else {
    identical(self, old self)
  }

  claim if (old self).is_sound() and @week != old @week { @has_nothing_planned() }
  claim if (old self).is_sound() and @week != old @week {
    every i, was in old @club.lifters {
      @club.lifters[i].plan == (old self).usual_for(was, old @week)
    }
  }

  if @phase == :season_over and not @is_over() { @start_next_week() }
}
