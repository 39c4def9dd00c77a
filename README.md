# Peak on Saturday

A game in a web page. You coach three weightlifters in a garage, with $120 and three seasons of
twelve weeks in which to make a national champion. Training tires a lifter at once and makes them
stronger later, so the art is to have them peak on the Saturdays that matter.

It's written in Stet, and drawn in HTML and SVG. Stet's pages are experimental, and this one has only
been tried in Chromium.

    stet run --watch    # serves it at http://127.0.0.1:8080 (needs Node 22.15 or later)
    stet test           # runs the tests, some of them in Chromium
    stet prove          # proves the claims
    stet release        # writes the site to site/dist

## How to play

1. **Plan the week.** Click a day to change its session, or press Build, Taper or Recover.
2. **Read the logs.** Each lifter gains, tires and recovers at hidden rates. Move the sliders until
   the red line follows their dots. The forecast for Saturday is only as good as that guess.
3. **Pick your meets.** Tap, click, hover over or Tab to a meet in the calendar for its distance, fee
   and field. Enter up to three lifters, and choose how they travel. Each meet has a cost, which is
   told below. "Season" lets you plan and book ahead, and see what comes of it.
4. **Call the weights.** There are three attempts at the snatch and three at the clean and jerk.
5. **Spend the prize money** on equipment, massages and bigger premises, and sign the recruits that
   it attracts.

"Train the week" keeps the focus from week to week, even when the club can't pay. A press while a week is
going by does nothing. A held key trains one week, or takes one attempt, and no more. The page scrolls
to keep whatever the keyboard reaches clear of the bottom bar. "Heavier" and "Lighter" keep the focus at their
limits, where they look unavailable and do nothing. After a signing, this Saturday's heading takes the focus.

The career is saved in the browser after every move. "Start over" is under "How to play". A
move is only made on the game that's on the screen. In a tab that has missed another's saves, the first
move does nothing but bring it up to date. A question that's left open does nothing once another tab has
moved on to another week or career. "Start again" starts a new career whatever its own tab has finished since
it was asked.

When a press does nothing because of another tab, a notice at the foot of the window says so, until the
coach's next move in that tab or a reload. A rival's lift neither brings it up nor takes it away.

### How far to trust a forecast

Many guesses may fit one log, above all after gentle weeks. The verdict under the sliders takes this Saturday's
forecast for every guess that fits, in whole kilograms and as the week is planned now. It follows plans,
entries, travel and equipment at once.

- A guess that doesn't fit is told "Move the sliders to fit it."
- One that fits is "a good fit" if they're all within 3 kg of its own forecast.
- Otherwise it's given the lowest and highest: "That fits, but the log allows 179 to 192 kg on Saturday."

So a good fit has two limits. It can be 3 kg from what the true rates would forecast for this Saturday. And it
says nothing of later weeks, where it can be about 10 kg out by week 12. "Season" always warns of that,
under its chart.

This must always hold: a good fit is within 3 kg of the true rates' forecast for Saturday, and a range includes
that figure. Neither verdict looks at the true rates or the luck to come.

### What a meet costs

A meet builds nothing, and tires a lifter more than any session. It also wears 14 kg off their total.
That heals by 1 kg a night, for everyone, and no rest, massage, equipment or hotel makes it quicker.

If they compete again before it has healed, what's left comes out of their fitness, and has to be
trained back. So a meet the week after another costs 7 kg of fitness, or all that they have if that's
less, and they lift in it 7 kg down. A meet two weeks after costs none. There's no break between
seasons, so the Church Hall Open is the week after the Nationals.

Enter a lifter, and their chart shows all of this. Wear counts as tiredness there, and lost fitness is
a step down in the "If not tired" line.

### Planning the season

"Season" shows every lifter's weeks, from this one to week 12. This week is the same there as under
"Training", and can be changed in either. Pick a lifter's week to open it for changes, and press "Done" or
Escape to close it. Tab and the arrow keys both move among the weeks.

- **Plans.** A later week can be pencilled in as Build, Taper or Recover, day by day, or as a copy of the
  week before. "Usual" rubs it out, even once its week has come. A week with nothing pencilled follows the
  lifter's usual plan, which is the latest that was made usual, or set at home and not pencilled, counting
  this week's. Only "Make usual" turns a pencilled week into the usual plan, even once it has come.
- **"Make usual"** is offered in any pencilled week, and in this week for a lifter who's entered. It makes
  all six of that week's sessions the usual plan from that week on, and into the next season. The week is
  no longer pencilled. Other pencilled weeks keep their own plans, and so does every week before it.
  It does replace any later week that was made usual.
- **Changing this week at home,** when it isn't pencilled, sets the usual plan only until the first later week
  that's been made usual. Once that week has come, its plan can be replaced like any other. Changing a meet
  week doesn't touch the usual plan.
- **Meets.** Up to three lifters can be booked for a later meet. They go by van unless the coach chooses
  otherwise, and the meet takes Saturday's session.
- **Withdrawing** a lifter changes no later week, and this week keeps its six days. If they aren't the usual
  plan, the week becomes pencilled, even if they were changed before the lifter was entered. One that was
  pencilled already stays so.
- **When a week comes,** its plans, bookings and travel are already set, and can still be changed. Nothing
  is paid before it's trained. If the club can't pay, it's short, and nobody is withdrawn for it.
- **The forecast** for each Saturday morning is today's, carried on through everything that's planned,
  with the equipment that's owned now. The chosen lifter's is drawn day by day, with their meets against
  each field's range. Whoever is going to a meet is told how many of its rivals they'd beat, in whole
  kilograms, where a tie doesn't beat. They're warned if it's the week after a meet of their own.
- **The money.** Each week shows its bill, and what's left after it if nothing is won. If the first week
  that the club couldn't pay for is a later one, the bottom bar names it. Equipment whose price would
  leave a week unpaid names the first such week. Neither warning stops anything.

A new recruit, a new season, a new career and a career from before "Season" all start with nothing
planned ahead. These rules must always hold:

- The season that's shown is the season that's played. Left alone, each week has exactly the days,
  entries, travel and bill that were shown for it.
- Planning a later week changes nothing before that week: no cash, log, plan or forecast.
- No forecast gives away a lifter's true rates, or the luck to come.
- A plan that's been made usual stays usual through meets, reloads and new seasons, until the coach
  replaces it.
- "Make usual" never changes another lifter's plans, who goes to a meet, or how they travel.
- Withdrawing a lifter changes no plan for a later week, or for next season.
- Changing this week's days, entries or travel never changes a later week's bookings, or a plan that's
  pencilled or made usual for a later week.

## The rules, and how each is checked

Under each rule, the list is what's proved.

**Tiredness comes at once, and strength later.**

- A Light, Solid or Heavy session adds no fitness that day. It banks a gain, and each night a fifth of
  what's banked becomes fitness.
- A lifter who trains is in worse form the next morning than one who rests, but is stronger once what's
  banked is counted.
- A night takes at least a tenth of the tiredness, and at most a hundredth of the fitness.

Only tested: that a hard day pays within a month, for all 125 sets of rates, and that a peak comes and goes.

**Rates differ, and must be learned.**

- No two lifters in a club have the same rates, and no move changes them.
- A forecast uses only the lifter's log, the coach's guess, the equipment, and what's planned up to that
  week. It never looks at the true rates or the luck to come.
- A guess that fits is called good just when every guess that fits forecasts Saturday within 3 kg of it.
  Otherwise its range runs from the lowest of those forecasts to the highest. So if the true rates fit,
  neither verdict misleads.

Only tested: finding the guesses that fit, that the true rates are always among them, and that the screens give
away neither the rates nor the luck before the career ends.

**Performance comes from training and recovery.**

- A lifter's total is their talent plus their fitness, less their tiredness and wear, but never under half
  their talent. It depends only on their talent, their rates and the days in their log.
- A week logs each planned day once, in order, and a rest on Sunday. Only those who are entered have a
  journey on Friday and a meet on Saturday.
- Nothing else adds to a log, and nothing rewrites one.

Only tested: how much each session and each piece of equipment does.

**Luck is small, and seeded.**

- An attempt is judged by the lifter's true ability. Its luck is fixed by the seed, the lifter, the week and
  which attempt it is. The page draws no random number but a new career's seed.
- A weight 2% inside their ability always goes up, and one over 2% beyond it never does. A lighter bar or a
  stronger lifter never turns a good lift into a miss.
- A reading is within 1% of the truth, or half that with the sensor. So "Safe" and "Out of reach" are never
  wrong.

Only tested: that luck does vary and evens out, and that the same seed and moves give the same game.

**Only the best good attempt counts, in whole kilograms.**

- There are at most three attempts at a lift, and the weight never goes down. An attempt changes nothing
  but that lifter's line on the scoreboard.
- The first round goes by the warm-ups, weakest first. After that, whoever is behind lifts first.
- A finished total is the best good snatch plus the best good jerk, or nothing if either is missing.
- The bigger total places higher, and a tie goes to whoever reached it first. No two share a place.
- Skipping to the end always finishes the meet.
- The plates chosen for a bar add up to its weight.

**Rivals go by the scoreboard and their own ability.**

- The coach has no say over a rival's weight. With the same scoreboard in the same week, a rival makes the
  same call, whatever the seed or the club's logs.
- The call is legal, and at most 2% beyond their ability unless nothing lighter is allowed.
- With a total in hand and one lift left, they call enough to pass everyone who's within their ability.

Only tested: what they call before that last lift, and how strong they are from week to week.

**Chasing every purse spoils a peak.**

- A meet or a journey builds nothing, and its strain is still felt the next morning. On the same training
  afterward, a lifter is never better off for having gone.
- A week after a meet, their form is at least 7 kg worse than if they had rested that day.
- A lifter comes to a meet with 7 kg of wear if they competed the week before, and otherwise none. The meet
  takes that wear out of their fitness, as far as that goes. No session takes any fitness.

Only tested: that the chart foretells this, and what it comes to over a season. Going to all nine meets
instead of five costs at least 8 kg at the first Nationals on Build or Solid, and 5 kg on any routine in any
season. On seeds 0 to 12, simple coaches who enter every meet win a title in at most 2 careers, however they
taper and travel. One who picks five meets and trains Solid wins in at least 8.

**The club lives on prize money.**

- Cash is never negative. It only comes from a meet, and only goes on a week or a purchase.
- A week costs exactly the massages that are taken, and a fee and a fare for each who goes. Its plans can't
  be changed once it's paid for.
- A purchase costs exactly its price, and a refusal costs nothing.
- A meet is paid once, when it's over, and each of the club's lifters gets the prize for their own place.
- A recruit signs only with enough winnings and room.
- A week, a purchase or a signing that's allowed is never refused.

Only tested: the size of each prize, which equipment needs the arch, how much room there is, and when each
recruit comes.

**The season that's shown is the one that's played.**

- Until the coach plans something else, each week keeps the plans, entries and travel that were shown. They're
  what's logged and paid for when it's trained.
- Each week's bill is what those cost, and what's left is the cash less the bills so far. The week that's
  named as unpaid is the first that is.
- Pencilling, rubbing out, booking and choosing travel all take effect when they're allowed. At most three
  go to a meet.
- Changing this week's days, entries or travel leaves each later week's bookings alone, and any plan that's
  pencilled or made usual for it.
- A new career, season or recruit has nothing planned ahead.

Only tested: copying a week, when each warning shows, how many rivals are beaten and the forecast's figures.
With the true rates, the forecast is within 1% of each Saturday in 13 sample seasons.

**Planning a later week changes nothing earlier.**

- It changes no other week's plans, entries or travel, except that "Make usual" changes that lifter's later plans.
- It changes no cash, log, equipment or guess, and no forecast for an earlier week.

**A plan that's made usual lasts.**

- "Make usual" works in a pencilled week, and in this week for a lifter who's entered. It does nothing in
  any other.
- The week keeps its six days and is no longer pencilled. They're the usual plan from then to the end of the season.
- Other pencilled weeks, other lifters, and everyone's meets and travel stay as they were.
- Changing this week replaces the usual plan only if the lifter is at home and the week isn't pencilled, and
  only until the first later week that's been made usual.
- A withdrawal changes no later week, and nobody's usual plan. This week keeps its six days, and is pencilled
  just when it was already, or they aren't the usual ones.
- Nothing else changes the usual plan, apart from "Make usual" and entering for this week's meet. A new season
  starts with the one that the last ended with.

Only tested: that entering a lifter whose week was changed at home brings back the usual plan from before.

**Where the proofs stop.** They cover a new career and every move made from there, including any move
that's added later. They don't rule out a crash, so tests play whole careers with wild moves to look for one.
Saving is only tested: that a reload leaves the game as it was, and that a career from an earlier version
opens with the weeks that were made usual in it, and can be played to its end.

**Checked at run time.** A save is refused if its scoreboard breaks the rules of attempts, if the club is in
debt, or if a number is out of its range. The rest isn't checked, so a save that's edited by hand can
cheat.

**The page.** Nothing is proved about what it draws, or which move a button makes. The compiler checks
that only one function saves, and tests check that it refuses each press from a tab that has fallen
behind, and says so. These two rules must always hold, and are only tested:

- Whatever a mouse can read about a meet, a finger and a keyboard can too, and reading never changes the
  game.
- One press trains one week at most, and only on the game that's shown.

Page tests also read back the figures, the charts, the season and the scoreboard, measure where the focus is after
each Tab, and press the buttons at the club and those that set a weight, to see that none drops it. They try
double clicks, held keys, reloads in the middle of a lift, a full storage and screens 320 pixels wide. They
check that the notice is an alert, but it hasn't been tried with a screen reader.

## What the brief left open

- Everyone lifts in one open class. A meet goes in rounds, with whoever is behind lifting first,
  and not by the rising bar of the real sport. So each call is followed at once by its lift.
- Three misses at either lift leave no total. The first five places are paid.
- A tired lifter gets less from a session. Sunday is always a rest.
- A plan carries over to the next week. After a meet or a pencilled week, a lifter goes back to their
  usual plan.
- A copy of the week before is taken once, and doesn't follow later changes to that week. A pencilled
  plan stays as it is even if it matched the usual one.
- A later week that's made usual is the usual plan from that week on, and not at once, since planning a
  later week must change nothing before it. "Usual" on an earlier week gives the plan from before.
- Before its week comes, such a plan is only replaced by making that week or an earlier one usual. That's so
  even if it has the same days as the plan before it.
- An older save didn't record a week that was made usual with the same days as the one made usual before it,
  so the two are read as one. If a change in its current week had replaced a plan whose week hadn't come, that
  plan comes back.
- "Rows per page" goes once all the results fit. Opening "Results" again brings it back.
- Whether a change to this week replaces the usual plan goes by where the week is spent. So entering a
  lifter after the change brings the usual plan back, and withdrawing them again leaves it so.
- When a press takes "Make usual" away, its row of buttons takes the focus. It stays for a lifter who's
  entered, and shows as pressed while this week's plan is the usual one for the rest of the season.
- Withdrawing from a meet leaves that week's plan and travel as they are, and "Usual" leaves its bookings.
- A shortfall carries on into the weeks after it, and each says how far short the club would be by then.
  Equipment's warning counts this week too, and a week that would be unpaid anyway.
- This week only offers "Usual" if it was pencilled, under "Training" as well as "Season". It has no copy
  of the week before. A meet that's a walk away has no travel to choose, in any week.
- Three meets a season are free, and there's no rent, so a club with no money can always go on.
  The meets that charge a fee draw a stronger field each season, up to that of the Nationals.
- A club may send a spare lifter to the small meets. It's the lifter who chases every purse that loses
  the peak.
- Rivals train by the same model, with average rates and a fixed routine. Their meets don't tire or wear
  them.
- A meet that was logged by a version of the game without wear leaves none, so the lifters in such a
  saved career keep their strength. They're still warned of a meet the week after it.
- A guess fits if it misses by at most a fifth more than the best one, or if no reading rules it out. The
  sensor's readings rule out more.
- A log needn't settle the exact rates, so long as the verdict says how well it settles Saturday.
- A meet's details stay until the coach picks another, taps elsewhere, presses Escape or moves the focus
  on. Hovering over another meet shows that one's instead, until the mouse leaves it.
- The seed deals out one of thirteen hands of rates. They're told when the career ends. A reload before
  the first move may deal new ones.
- A save that's edited by hand needn't be refused.

## The code

| In site/src | |
|-|-|
| rules/ | The game, with no vars or views. Start at body.stet, and end at game.stet. |
| rules/later_weeks.stet, budget.stet, prospects.stet | Planning ahead, and the season's money and forecasts |
| rules/notebook.stet, verdict.stet | Fitting a guess to a log, and how far to trust it |
| rules/soundness.stet | What every move is proved to keep true. The longer proofs are in rules/proofs/. |
| career.stet | The saved game, and the moves that the page makes on it |
| club_screen/, meet_screen/, review_screen.stet | The three screens |
| bottom_bar.stet | What stays at the foot of the window, and keeping the focus clear of it |
| drawing/ | The lifters, the bar, the gym, the hall and the charts |

The page uses Stet's look, tabs, dialogs, floating panels and data tables. A meet's details aren't in
its tooltips or hover cards, which a tap doesn't open, or its popovers, which Tab and hovering don't.
The season is a data table, without its grid, whose cells hold one value each and not a week's plan. A week
opens under its own row and not in a dialog, which would cover the figures that it changes.
The planner isn't a data table, since it's a set of buttons with nothing to sort or select. There are no
toasts, since each result has a screen of its own, and the notice about another tab lasts until the
next move, so it mustn't cover any control. There are no shortcuts, since the arrow keys and Enter
already work the weight.
