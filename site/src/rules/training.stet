// What a lifter can do with a day, and the dose that it gives their body.
import json { Json }
import ./body { Body, Care, Dose, Load, Rates, extra_strain_never_pays, nobody_catches_up }
import ./gear { Gym }
import ./people { Person }

pub table Session | title: Str | work: u8 | strain: u8 | care: u8 | price: u8 | effect: Str {
  rest            | "Rest"     | 0        | 0          | 0        | 0         | "Tiredness fades."
  light           | "Light"    | 35       | 22         | 0        | 0         | "Builds a little, and barely tires."
  solid           | "Solid"    | 70       | 60         | 0        | 0         | "Builds well, and tires."
  heavy           | "Heavy"    | 100      | 120        | 0        | 0         | "Builds most, and tires twice as much as Solid."
  massage         | "Massage"  | 0        | 0          | 15       | 12        | "A rest that sheds 15% more tiredness."
}

pub Session is Json

pub type Activity = trained(Session) | competed
pub Activity is Json

// Six all-out attempts tire a lifter far more than any session, and build nothing.
pub const meet_strain = 230

// A journey's strain is added to the day on which it's made.
pub type Journey = Int where 0 <= it <= 200

pub fn dose(activity: Activity, gym: Gym, journey: Journey = 0) -> Dose {
  match activity {
    :competed => Dose { strain: meet_strain + journey, care: gym.care_bonus(), is_all_out: true }
    :trained(session) => Dose {
      work: Int(session.work) * (100 + gym.work_bonus()) / 100,
      strain: Int(session.strain) + journey,
      care: Int(session.care) + gym.care_bonus(),
    }
  }
}

// Monday to Saturday. Sunday is always a rest.
pub type Plan = [Session; 6]
pub type Weekday = Int where 0 <= it < 6

// One lifter's plan for one week.
pub data Program { person: Person, plan: Plan }

pub const friday = 4
pub const saturday = 5

pub table Template | title: Str | plan: Plan {
  build            | "Build"    | [:heavy, :light, :solid, :light, :heavy, :solid]
  taper            | "Taper"    | [:solid, :light, :light, :rest, :rest, :rest]
  recover          | "Recover"  | [:rest, :rest, :light, :light, :solid, :solid]
}

// A meet is a day of rest with strain and wear added, and a journey only adds strain. So both are
// cases for `extra_strain_never_pays`.
pub proof fn meets_and_journeys_only_tire(activity: Activity, gym: Gym, journey: Journey) {
  spec (rest, at_home) = (dose(:trained(:rest), gym), dose(activity, gym))
  claim dose(:competed, gym) == Dose { ..rest, strain: meet_strain, is_all_out: true }
  claim at_home.is_all_out == (activity == :competed)
  claim dose(activity, gym, journey: journey)
    == Dose { ..at_home, strain: at_home.strain + journey }
}

// However good the gym, a lifter who trains is weaker the next morning than one who rests.
pub proof fn training_costs_tomorrow(body: Body, rates: Rates, gym: Gym, session: Session) {
  require session.work > 0

  spec trained = body.after_day(rates, dose(:trained(session), gym))
  spec rested = body.after_day(rates, dose(:trained(:rest), gym))
  claim trained.form() < rested.form()

  // But they have more strength, counting what's still to come.
  claim trained.fitness + trained.banked > rested.fitness + rested.banked
}

// Whatever the rates, the gym and the days between, a lifter comes to the Saturday after a meet
// with 7 kg of wear, and to the one after that with none.
pub proof fn wear_lasts_two_weeks(body: Body, rates: Rates, gym: Gym, between: [Dose]) {
  require between.all(day => not day.is_all_out)

  spec later = body.after_day(rates, dose(:competed, gym)).after_days(rates, between)
  claim if between.size == 6 { later.wear == 7000 }
  claim if between.size >= 13 { later.wear == 0 }
}

// Of two lifters who are alike, one competes on Saturday while the other rests, and then they train
// alike. The one who competed is never the better for it, and is at least 7 kg worse a week later.
pub proof fn a_meet_costs_the_next_one(body: Body, rates: Rates, gym: Gym, after: [Dose]) {
  spec (sore, fresh) =
    (body.after_day(rates, dose(:competed, gym)), body.after_day(rates, dose(:trained(:rest), gym)))
  spec (competed, rested) = (sore.after_days(rates, after), fresh.after_days(rates, after))
  claim competed.form() <= rested.form()
  claim if after.size == 6 and after.all(day => not day.is_all_out) and body.wear <= 7000 {
    competed.form() <= rested.form() - 7000
  }

  // The meet puts them behind, and there they stay.
  extra_strain_never_pays(body, body, rates, dose(:competed, gym), dose(:trained(:rest), gym))
  nobody_catches_up(sore, fresh, rates, after)
}
