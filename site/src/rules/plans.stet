// One lifter's plans: this week's, those that are pencilled in for one week only, and the usual
// plan that every other week follows. planning.stet has the coach's moves, which call these.
part of lifter

pub fn Lifter.program(self) -> Program { Program { person: @person, plan: @plan } }

// The usual plan

// A change to this week's days becomes the usual plan, unless the week is for a meet or is
// pencilled. Nobody tapers twice by accident.
fn Lifter.usual_this_week(self, is_competing: Bool) -> Plan {
  if is_competing or @is_pencilled { @usual_before_changes } else { @plan }
}

// That lasts until the first later week that's been made usual. `is_competing` is about this week,
// whichever one is asked for.
pub fn Lifter.usual_plan(self, week: Week, is_competing: Bool) -> Plan {
  latest_by(@made_usual, week) else @usual_this_week(is_competing)
}

// The plan for the last of these weeks that isn't after `week`.
fn latest_by(plans: Map<Week, Plan>, week: Week) -> Plan? {
  claim (result is none) == every other, _ in plans { other > week }
  claim if result is some(plan) {
    any from, found in plans {
      from <= week and found == plan and every other, _ in plans { not from < other <= week }
    }
  }

  for from in reverse 0..=week {
    if plans.get(from) is some(plan) { return plan }
  }

  none
}

pub fn Lifter.make_this_week_usual(edit self) {
  @usual_before_changes = @plan
  @is_pencilled = false
  @made_usual.clear()
}

pub fn Lifter.make_later_week_usual(edit self, week: Week) {
  @make_usual_from(week, @pencilled.swap_remove(week) else return)
}

// The weeks before it keep the plan that they had.
pub fn Lifter.make_usual_from(edit self, week: Week, plan: Plan) {
  @made_usual.retain((other, _) => other < week)
  @made_usual[week] = plan
}

// Pencilled weeks

pub fn Lifter.pencil(edit self, week: Week, plan: Plan) { @pencilled[week] = plan }

// The days that were meant for a meet don't become the usual plan by being spent at home.
pub fn Lifter.withdraw(edit self) {
  if @plan != @usual_before_changes { @is_pencilled = true }
}

pub fn Lifter.rub_out_this_week(edit self) {
  if @is_pencilled { @plan = @usual_before_changes }
  @is_pencilled = false
}

pub fn Lifter.rub_out_later_week(edit self, week: Week) { @pencilled.swap_remove(week) }

// From one week to the next

pub fn Lifter.end_week(edit self, has_competed: Bool) {
  claim identical(self, Lifter {
    ..old self,
    plan: @plan,
    usual_before_changes: @usual_before_changes,
    is_pencilled: false,
  })

  claim @plan
    == @usual_before_changes
    == (if has_competed or old @is_pencilled { old @usual_before_changes } else { old @plan })

  @usual_before_changes = @usual_this_week(has_competed)
  @plan = @usual_before_changes
  @is_pencilled = false
}

pub fn Lifter.start_week(edit self, week: Week) {
  claim identical(self, Lifter {
    ..old self,
    plan: @plan,
    is_pencilled: @is_pencilled,
    pencilled: @pencilled,
    usual_before_changes: @usual_before_changes,
    made_usual: @made_usual,
  })

  spec made_usual = (old @made_usual).get(week)
  claim @usual_before_changes == (made_usual else old @usual_before_changes)
  claim @plan == ((old @pencilled).get(week) else (made_usual else old @plan))
  claim @is_pencilled == (old @is_pencilled or (old @pencilled).has(week))
  claim every other: Week {
    @pencilled.get(other) == (if other == week { none } else { (old @pencilled).get(other) })
  }

  claim every other: Week {
    @made_usual.get(other) == (if other == week { none } else { (old @made_usual).get(other) })
  }

  if @made_usual.swap_remove(week) is some(plan) {
    @usual_before_changes = plan
    @plan = plan
  }

  @plan = @pencilled.swap_remove(week) else return
  @is_pencilled = true
}

// For claims

// Whether no week is pencilled, and no later one has been made usual.
pub spec fn Lifter.has_nothing_planned(self) -> Bool {
  not @is_pencilled and every week: Week { not @pencilled.has(week) and not @made_usual.has(week) }
}

// Whether this later week has been made usual, or one before it that hasn't come yet.
pub spec fn Lifter.is_made_usual_by(self, week: Week) -> Bool {
  any other, _ in @made_usual { other <= week }
}

// Whether this week has the usual plan, wherever it's spent.
pub spec fn Lifter.is_on_the_usual_plan(self) -> Bool {
  not @is_pencilled and @plan == @usual_before_changes
}
