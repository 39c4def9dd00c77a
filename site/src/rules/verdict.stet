// How far the coach can trust their guess for this Saturday. Many guesses may fit one log, and the
// truth is among them, so a guess is only as good as their forecasts agree.
import ./body { Dose, Rates, whole_kilos }
import ./logbook { Entry }
import ./notebook { sketch }
import ./training { friday }

// One guess's forecast for Saturday, as the page would show it.
pub data Forecast { guess: Rates, kilos: Int }

pub fn forecasts(guesses: [Rates], log: [Entry], planned: [Dose]) -> List<Forecast> {
  guesses.map(guess => Forecast {
    guess,
    kilos: whole_kilos(sketch(guess, log, planned: planned).ahead[friday].total),
  })
}

pub type Verdict = no_fit | good_fit

// `fitting` has the forecast of every guess that fits the log.
pub fn verdict(guess: Rates, fitting: [Forecast]) -> Verdict {
  claim (result == :no_fit) == fitting.all(it => it.guess != guess)
  claim if fitting.first_where(it => it.guess == guess) is some(own) {
    (result == :good_fit) == fitting.all(it => (it.kilos - own.kilos).abs() <= 3)
  }

  if fitting.any(it => it.guess == guess) { :good_fit } else { :no_fit }
}
