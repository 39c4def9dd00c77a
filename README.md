# Peak on Saturday

This is a game in a web page. You coach three weightlifters in a garage, with $120 and three seasons
of twelve weeks in which to make a national champion. Training tires a lifter at once and makes them
stronger later, so the art is to have them peak on the Saturdays that matter.

It's written in Stet, and drawn in HTML and SVG. Stet's pages are experimental, and this one has only
been tried in Chromium. To play, run the first of these commands and open the address that it prints.

    stet run --watch    # serves it at http://127.0.0.1:8080 (needs Node 22.15 or later)
    stet test           # runs the tests, some of them in Chromium
    stet prove          # proves the claims
    stet release        # writes the site to site/dist

## Your first week

The rates and the luck differ from one career to the next, but these steps go the same way in all of them.

1. Tick Bruno under "Church Hall Open". His Saturday turns to "Meet", and the week costs nothing.
2. Press "Taper" in his row. His forecast for Saturday rises by 5 or 6 kg, since he'll be less tired.
3. Press "Train, then compete". The week goes by, and the rivals lift until it's Bruno's turn.
4. The bar starts at a weight that's marked "Safe". Press "Lift", and it goes up.
5. Call his other five attempts, or press "Skip to the end" and "Skip" to let him choose them.
6. Collect any prize and go home. It's now week 2, and Bruno is back on Build.

From there, pick each lifter, and move the sliders until the red line follows the dots in their log. A
forecast is only as good as that guess. Pick a meet in the calendar for its distance, fee and field, and
open "Season" to plan and book ahead. Prize money buys equipment, massages and bigger premises, and
attracts recruits. The career is saved after every move, and "Start over" is under "How to play".

## The rules, and how each is checked

A rule that's proved holds for a new career and every move made from there, including any move that's
added later. The proofs don't rule out a crash, so tests play whole careers with wild moves to look for
one. They say nothing of what the page draws, or which move a button makes. **A rule in bold must always
hold,** whatever else is changed.

### Training

A lifter's plan has a session for each day from Monday to Saturday. Click a day to change it, or press Build,
Taper or Recover. These rules are proved:

- A Light, Solid or Heavy session adds no fitness that day. It banks a gain, and each night a fifth of
  what's banked becomes fitness. A lifter who trains is in worse form the next morning than one who rests,
  but is stronger once what's banked is counted.
- A night takes at least a tenth of the tiredness, and at most a hundredth of the fitness.
- A lifter's total is their talent plus their fitness, less their tiredness and wear, but never under half
  their talent. It depends only on their talent, their rates and the days in their log.
- A week logs each planned day once, in order, and a rest on Sunday. Only those who are entered have a
  journey on Friday, and a meet in place of Saturday's session. Nothing else adds to a log, and nothing
  rewrites one.
- No two lifters in a club have the same rates, and no move changes them.

It's only tested how much each session and piece of equipment does, that a tired lifter gets less from a
session, that a hard day pays within a month for all 125 sets of rates, and that a peak comes and goes.

### Forecasts

The seed deals one of thirteen hands of rates, which are told when the career ends. Until then the coach
has to guess. A guess fits a log if it misses by at most a fifth more than the best one, or if no reading
rules it out. The sensor's readings rule out more. With any other guess, the verdict under the sliders says to
move them. These rules are proved:

- **No forecast gives away a lifter's true rates, or the luck to come.** It uses only their log, the coach's
  guess, the equipment that's owned now, and what's planned up to that week.
- A guess that fits is "a good fit" just when every guess that fits forecasts this Saturday within 3 kg of
  it, in whole kilograms and as the week is planned now. Otherwise the coach is told the lowest and highest
  of those forecasts.
- So, provided that the true rates fit, **a good fit is within 3 kg of their forecast for Saturday, and a
  range includes that figure.**

It's only tested that the guesses that fit are found, that **the true rates are always among them,** and that
the verdict follows each change at once. So is the rule that **neither the verdict nor any screen gives away
the rates or the luck** before the career ends. With the true rates, the forecast is tested to be within 1% of
each Saturday in 13 sample seasons. A good fit says nothing of later weeks, and can be about 10 kg out by
week 12. "Season" always warns of that.

### Planning the season

"Season" shows every lifter's weeks from this one to week 12, with each Saturday morning's forecast. Pick a
week to open it, and press "Done" or Escape to close it. This week can be changed there or under "Training".
A lifter follows their *usual plan*, except in a week that's *pencilled*. These rules are proved:

- **The season that's shown is the season that's played.** Left alone, each week has exactly the days,
  entries, travel and bill that were shown for it. They can still be changed when the week comes.
- Any later week can be pencilled in, and "Usual" rubs it out, even once it has come. Up to three lifters
  can be booked for a meet. Rubbing out leaves the bookings, and withdrawing leaves the travel.
- **Planning a later week changes nothing before it:** no cash, log, equipment, guess, plan or forecast.
  Apart from "Make usual", it changes no week after it either.
- "Make usual" works only in a pencilled week, or in this week for a lifter who's entered. The week loses
  its pencil, and its six days are the usual plan from that week on. That replaces any later week that was
  made usual, but other pencilled weeks keep their plans. **It never changes another lifter's plans, who goes
  to a meet, or how they travel.**
- Changing this week at home, when it isn't pencilled, sets the usual plan until the first later week that's
  been made usual. Once that week has come, its plan can be replaced like any other. Changing a meet week or
  a pencilled week doesn't touch the usual plan.
- **Changing this week's days, entries or travel never changes a later week's bookings, or a plan that's
  pencilled or made usual for it,** even one with the same days as the plan before it.
- **Withdrawing a lifter changes no plan for a later week, or for next season.** This week keeps its six
  days. It's then pencilled if it was already, or if they aren't the usual ones.
- **A usual plan stays usual through meets and into the next season, until the coach replaces it.** Only
  "Make usual", a change at home and entering for this week's meet can do that.
- A new career, season or recruit has nothing planned ahead.

These rules are only tested:

- Entering a lifter whose week was changed at home brings back the usual plan from before the change, and
  withdrawing them again leaves it so.
- A later week can be a copy of the week before. The copy is taken once, and doesn't follow later changes.
- This week offers no copy, and only offers "Usual" if it's pencilled. For a lifter who's entered, "Make
  usual" shows as pressed while this week's plan is the usual one for the rest of the season.
- Lifters go by van unless the coach chooses otherwise. A meet that's a walk away has no travel to choose.
- The chosen lifter's forecast is drawn day by day, with their meets against each field's range. Whoever is
  going is told how many rivals they'd beat, in whole kilograms, where a tie doesn't beat. They're warned if
  it's the week after a meet of their own.

### At a meet

Everyone lifts in one open class. A meet goes in rounds, and not by the rising bar of the real sport, so
each call is followed at once by its lift. These rules are proved:

- There are at most three attempts at the snatch and three at the clean and jerk, in whole kilograms, and
  the weight never goes down. An attempt changes nothing but that lifter's line on the scoreboard.
- The first round goes by the warm-ups, weakest first. After that, whoever is behind lifts first.
- A finished total is the best good snatch plus the best good jerk, or nothing if either is missing. The
  bigger total places higher, and a tie goes to whoever reached it first. No two share a place.
- An attempt is judged by the lifter's true ability. Its luck is fixed by the seed, the lifter, the week and
  which attempt it is. The page draws no random number but a new career's seed.
- A weight 2% inside their ability always goes up, and one over 2% beyond it never does. A lighter bar or a
  stronger lifter never turns a good lift into a miss.
- A reading is within 1% of the truth, or half that with the sensor. So "Safe" and "Out of reach" are never
  wrong.
- The coach has no say over a rival's weight. With the same scoreboard in the same week, a rival makes the
  same call, whatever the seed or the club's logs.
- A rival's call is legal, and at most 2% beyond their ability unless nothing lighter is allowed. With a
  total in hand and one lift left, they call enough to pass everyone who's within their ability.
- Skipping to the end always finishes the meet, and the plates chosen for a bar add up to its weight.

It's only tested that luck varies and evens out, that the same seed and moves give the same game, what rivals
call before their last lift, and how strong they are. They train by the same model, with average rates and a
fixed routine, and their meets don't tire or wear them. Meets that charge a fee draw a stronger field each
season, up to that of the Nationals.

### What a meet costs

A meet tires a lifter more than any session, and wears 14 kg off their total. That heals by 1 kg a night, and
no rest, massage, equipment or hotel makes it quicker. There's no break between seasons, so the Church Hall
Open is the week after the Nationals. These rules are proved:

- A meet or a journey builds nothing, and its strain is still felt the next morning. On the same training
  afterward, a lifter is never better off for having gone. A week after a meet, their form is at least 7 kg
  worse than if they had rested that day.
- A lifter comes to a meet with 7 kg of wear if they competed the week before, and otherwise none. The meet
  takes that wear out of their fitness, as far as that goes. No session takes any fitness.

It's only tested that a lifter's chart foretells this. Wear counts as tiredness there, and lost fitness is a
step down in the "If not tired" line. What it comes to over a season is only tested too. Going to all nine
meets instead of five costs at least 8 kg at the first Nationals on Build or Solid, and 5 kg on any plan in any
season. On seeds 0 to 12, simple coaches who enter every meet win a title in at most 2 careers, however they
taper and travel, and one who picks five meets and trains Solid wins in at least 8. It's the lifter who loses
the peak, so a club may send a spare one to the small meets.

### Money

Three meets a season are free, and there's no rent, so a club with no money can always go on. These rules are
proved:

- Cash is never negative. It only comes from a meet, and only goes on a week or a purchase.
- A week is paid for when it's trained, and its plans then can't be changed. It costs exactly the massages
  that are taken, and a fee and a fare for each who goes. If the club can't pay, nobody is withdrawn for it.
- In "Season", what's left after each week is the cash less the bills so far, so a shortfall carries on. The
  week that's named as unpaid is the first that is.
- A meet is paid once, when it's over, and each of the club's lifters in the first five places gets the prize
  for their own place.
- A purchase costs exactly its price, and a refusal costs nothing. A recruit signs only with enough winnings
  and room. A week, a purchase or a signing that's allowed is never refused.

It's only tested how big each prize is, which equipment needs the arch, how much room there is, when each
recruit comes and when each warning shows. If the first unpaid week is a later one, the bottom bar names it.
Equipment names the first week that would be unpaid after buying it, even if that's this week or would be unpaid
anyway. Neither warning stops anything.

### Saves and other tabs

The compiler checks that only one function saves. These rules are only tested:

- **One press trains one week at most, and only on the game that's shown.** In a tab that has missed another's
  saves, the first press of any kind does nothing but bring it up to date.
- A press that waits, or a question that's left open, does nothing once another tab has moved on to another
  week or career. "Start again" works whatever its own tab has finished since it was asked.
- When a press does nothing because of another tab, a notice at the foot of the window says so, until the
  coach's next move in that tab or a reload. A rival's lift neither brings it up nor takes it away.
- **A reload keeps the usual plans,** and the rest of the game. One before the first move may deal new rates.
- A career from an earlier version opens, and can be played to its end. One from before "Season" has nothing
  planned ahead. A meet that was logged before there was wear leaves none, though a meet the week after it
  still gets the warning.
- An older save keeps the weeks that were made usual, but one with the same days as the one made usual before
  it is read as part of that. If a change to its current week had replaced a plan whose week hadn't come, that
  plan comes back.

A save is checked each time that it's read, and is refused if its scoreboard breaks the rules of attempts, if the
club is in debt, or if a number is out of its range. The rest isn't checked, so a save that's edited by hand can
cheat.

### Keyboard, finger and mouse

These rules are only tested:

- **Whatever a mouse can read about a meet, a finger and a keyboard can too, and reading never changes the
  game.** A meet's details stay until the coach picks another, taps elsewhere, presses Escape or moves the
  focus on. Hovering over another meet shows that one's instead, until the mouse leaves it.
- A press of "Train the week" while a week is going by does nothing. A held key trains one week, or takes one
  attempt, and no more.
- "Train the week" keeps the focus from week to week, even when the club can't pay. "Heavier" and "Lighter"
  keep it at their limits, where they look unavailable and do nothing. After a signing it goes to this
  Saturday's heading, and when a press takes "Make usual" away it goes to that row of buttons.
- The page scrolls to keep whatever the keyboard reaches clear of the bottom bar. Tab and the arrow keys both
  move among the season's weeks.

Page tests also read back the figures, charts and scoreboard, and try double clicks, reloads in the middle of a
lift, a full storage and screens 320 pixels wide. The notice is an alert, but it hasn't been tried with a screen
reader. Under "Results", "Rows per page" goes once all the results fit, until "Results" is opened again.

## The code

| In site/src | What's there |
|-|-|
| rules/ | The game, with no vars or views. Start at body.stet, and end at game.stet. |
| rules/lifter.stet, plans.stet | A lifter's strength, and their pencilled and usual plans |
| rules/game.stet | A career, and the claims that every move keeps |
| rules/planning.stet, turn_of_week.stet, meet_day.stet | The moves that plan a week, train it and play its meet |
| rules/soundness.stet | What those claims mean. The longer proofs are in rules/proofs/. |
| rules/saves.stet | Reading a save, and converting an older one |
| rules/notebook.stet, forecast.stet, verdict.stet | Fitting a guess to a log, its forecasts, and how far to trust them |
| rules/budget.stet | The season's money |
| career.stet, other_tabs.stet | The saved game and the page's presses, and when a press that waited still stands |
| club_screen/, meet_screen/, review_screen.stet | The three screens |
| club_screen/plan_controls.stet, trip_controls.stet | The controls that "Season" shares with this week's panels |
| bottom_bar.stet | What stays at the foot of the window, and keeping the focus clear of it |
| words.stet | How the page writes numbers, days and meets |
| drawing/ | The lifters, the bar, the gym, the hall, and the two charts with their scale |

Tests are beside the code that they test. The helpers that they share have files of their own. Those for the
page are helpers.tests and club_screen/season_helpers.tests. Those in rules/ are coaches.tests,
planning_helpers.tests, sample_games.tests and sample_saves.tests.

The page uses Stet's look, tabs, dialogs, floating panels and data tables. It leaves these parts out:

- A meet's details aren't in a tooltip or a hover card, which a tap doesn't open, or a popover, which Tab and
  hovering don't.
- The season is a data table without its grid, whose cells hold one value each. A week opens under its own row,
  since a dialog would cover the figures that it changes. The planner isn't a data table, since it has nothing to
  sort or select.
- There are no toasts, since each result has a screen of its own, and the notice about another tab lasts until
  the next move, so it mustn't cover any control.
- There are no shortcuts, since the arrow keys and Enter already work the weight.
