# Peak on Saturday

A game in a web page. You coach three weightlifters in a garage, with $120 and three seasons of
twelve weeks in which to make a national champion. Training tires a lifter at once and makes them
stronger later, so the art is to have them peak on the Saturdays that matter.

It's written in Stet, and drawn in HTML and SVG. Stet's pages are experimental, and this one has only
been tried in Chromium.

    stet run --watch    # serves it at http://127.0.0.1:8080 (needs Node 22.15 or later)
    stet test           # runs the tests, some of them in Chromium
    stet prove          # proves the claims
    stet release        # writes the site to site/dist

## How to play

1. **Plan the week.** Click a day to change its session, or press Build, Taper or Recover.
2. **Read the logs.** Each lifter gains, tires and recovers at hidden rates. Move the sliders until
   the red line follows their dots. The forecast for Saturday is only as good as that guess.
3. **Pick your meets.** Enter up to three lifters, and choose how they travel. Each meet has a cost,
   which is told below.
4. **Call the weights.** There are three attempts at the snatch and three at the clean and jerk.
5. **Spend the prize money** on equipment, massages and bigger premises, and sign the recruits that
   it attracts.

The career is saved in the browser after every move. "Start over" is under "How to play".

### What a meet costs

A meet builds nothing, and tires a lifter more than any session. It also wears 14 kg off their total.
That heals by 1 kg a night, for everyone, and no rest, massage, equipment or hotel makes it quicker.

If they compete again before it has healed, what's left comes out of their fitness, and has to be
trained back. So a meet the week after another costs 7 kg of fitness, or all that they have if that's
less, and they lift in it 7 kg down. A meet two weeks after costs none. There's no break between
seasons, so the Church Hall Open is the week after the Nationals.

Enter a lifter, and their chart shows all of this. Wear counts as tiredness there, and lost fitness is
a step down in the "If not tired" line.

## The rules, and how each is checked

The proofs are about the code in site/src/rules, and about calls that return without a panic.

| Rule | Proved | Only tested |
|-|-|-|
| Tiredness comes at once, and strength later | A session adds no fitness that day. A lifter who trains has worse form the next morning than one who rests. A night takes at least a tenth of the tiredness, and at most a hundredth of the fitness. | That the strength does arrive, for all 125 sets of rates, and that a peak comes and goes. |
| Rates differ, and must be learned | No two of the club's lifters are dealt the same rates. | That the right guess fits a log and forecasts Saturday. The notebook's functions are given only the log and the guess. |
| Performance comes from training and recovery | A lifter's ability depends only on their talent, their rates and the doses in their log. | That each planned day puts the right dose in the log. |
| Luck is small, and seeded | A weight 2% inside a lifter's ability always goes up, and one over 2% beyond it never does. A lighter bar or a stronger lifter never turns a good lift into a miss. If the warm-up is within 1%, "Safe" and "Out of reach" are never wrong. | That warm-ups are within 1%, that a meet judges each lifter by their own ability, and that the same seed and moves give the same game through any reloads. |
| Only the best good attempt counts, in whole kilograms | There are at most three attempts at a lift, and the weight never goes down. A finished total is the best good snatch plus the best good jerk, or nothing if either is missing. The ranking is by total, and then by who got there first. | The order of lifting, and which turn counts as getting there. |
| Rivals go by the scoreboard and their own ability | Given the same scoreboard in the same week, a rival makes the same call, whatever the seed or the club's logs. The call is legal, and at most 2% beyond their ability unless nothing lighter is allowed. | That they do respond to the scoreboard. |
| Chasing every purse spoils a peak | A meet is a day of rest with strain and wear added, and a journey only adds strain. A body that these have put behind another is still not ahead after any day that both share. Whatever the rates, the gym and the training between, a lifter has 7 kg of wear a week after a meet, and none after two. A meet takes the wear that's left out of their fitness, as far as that goes, and no session takes any. | That wear comes off the total, and that the chart foretells it. That going to all nine meets, and not to five, costs at least 8 kg at the first Nationals on Build or Solid, and 5 kg on any routine in any season, with or without tapers. That on seeds 0 to 12, simple coaches who enter every meet win a title in at most 2 careers, however they taper and travel, and one who picks five meets and trains Solid wins in at least 8. |
| The club lives on prize money | Cash is never negative. A week or a purchase takes exactly its bill or its price, and a refused one takes nothing. A meet can't be paid early, and being paid ends it. A recruit signs only with enough winnings and room. | Adding up the bill, and paying each place its own prize. |

It's also proved that the plates chosen for a bar add up to its weight. Nothing about what the page
draws is proved. Page tests read back its figures, its chart and its scoreboard, and try double
clicks, reloads in the middle of a lift, two tabs at once and a phone's screen.

## What the brief left open

- Everyone lifts in one open class. A meet goes in rounds, with whoever is behind lifting first,
  and not by the rising bar of the real sport. So each call is followed at once by its lift.
- Three misses at either lift leave no total. The first five places are paid.
- A tired lifter gets less from a session. Sunday is always a rest.
- A plan carries over to the next week. After a meet, a lifter goes back to their last plan at home.
- Three meets a season are free, and there's no rent, so a club with no money can always go on.
  The meets that charge a fee draw a stronger field each season, up to that of the Nationals.
- Rivals train by the same model, with average rates and a fixed routine. Their meets don't tire or wear
  them.
- A meet that was logged by a version of the game without wear leaves none, so the lifters in such a
  saved career keep their strength.
- The seed deals out one of thirteen hands of rates. They're told when the career ends.

## The code

| In site/src | |
|-|-|
| rules/ | The game, with no vars or views. Start at body.stet, and end at game.stet. |
| career.stet | The saved game, and the moves that the page makes on it |
| club_screen/, meet_screen/, review_screen.stet | The three screens |
| drawing/ | The lifters, the bar, the gym, the hall and the chart |

The page uses Stet's look, tabs, dialogs, tooltips and data tables. The planner isn't a data table,
since it's a set of buttons with nothing to sort or select. There are no toasts, since each result
has a screen of its own, and no shortcuts, since the arrow keys and Enter already work the weight.
