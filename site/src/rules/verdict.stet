// How far the coach can trust their guess for this Saturday. Many guesses may fit one log, and the
// truth is among them, so a guess is only as good as their forecasts agree.
import ./body { Dose, Rates, whole_kilos }
import ./forecast { week_forecast }
import ./game { Game }
import ./lifter { Lifter }
import ./logbook { Entry }
import ./notebook { good_fits, sketch }

// A guess at the rates, with its forecast for Saturday as the page would show it.
pub data Candidate { guess: Rates, kilos: Int }

pub fn candidates(guesses: [Rates], log: [Entry], planned: [Dose]) -> List<Candidate> {
  claim every guess: Rates { result.any(it => it.guess == guess) == guesses.has(guess) }

  guesses.map(guess => Candidate {
    guess,
    kilos: whole_kilos(sketch(guess, log, planned: planned).saturday().total),
  })
}

// In kilograms. A good fit is no further than this from any other guess that fits.
const close_enough = 3

pub type Verdict = no_fit | good_fit | loose_fit(lowest: Int, highest: Int)

// `fitting` has every guess that fits the log.
pub fn verdict(guess: Rates, fitting: [Candidate]) -> Verdict {
  claim (result == :no_fit) == fitting.all(it => it.guess != guess)
  claim if fitting.first_where(it => it.guess == guess) is some(own) {
    (result == :good_fit) == fitting.all(it => (it.kilos - own.kilos).abs() <= 3)
  }

  // A range takes in every one of them, and no more.
  claim if result is :loose_fit(lowest, highest) {
    fitting.all(it => lowest <= it.kilos <= highest)
      and fitting.any(it => it.kilos == lowest)
      and fitting.any(it => it.kilos == highest)
  }

  own = fitting.first_where(it => it.guess == guess) else return :no_fit
  kilos = fitting.map(it => it.kilos)
  (some(lowest), some(highest)) = (kilos.min(), kilos.max()) else panic("the coach's guess is one")
  if own.kilos - lowest <= close_enough and highest - own.kilos <= close_enough { return :good_fit }
  :loose_fit(lowest, highest)
}

// Whichever of the guesses that fit is the truth, the coach isn't misled about the forecast that
// it would give. Nothing else that goes into the verdict is hidden from them.
pub proof fn no_verdict_misleads(game: Game, lifter: Lifter, truth: Rates) {
  claim if week_forecast(game, lifter) returns expected
      and good_fits(lifter.log) returns fits
      and fits.has(truth)
      and candidates(fits, lifter.log, expected.doses) returns fitting
      and sketch(truth, lifter.log, planned: expected.doses) returns drawn {
    spec (shown, right) =
      (whole_kilos(expected.saturday(game.week).total), whole_kilos(drawn.saturday().total))
    match verdict(lifter.guess, fitting) {
      :no_fit => not fits.has(lifter.guess)
      :good_fit => (shown - right).abs() <= 3
      :loose_fit(lowest, highest) => lowest <= right <= highest and lowest <= shown <= highest
    }
  }
}
