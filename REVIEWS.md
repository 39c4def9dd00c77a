# Reviews

The ticket "A good fit is 9 kg out, and usual plans get lost" settled the bug and all five questions in the first
two reviews. README.md has the rules as they are now.

## 2027-01-09, at e763876

**No bug found.** I read the rules and the screens, and played the built page in Chromium, by mouse, touch
and keyboard, from 320 to 1,280 pixels wide.

- Three careers, from new or from a save, played to their end with some 600 random planning presses and
  reloads. Every week logged the days and cost the bill that "Season" had shown, and every prize was paid
  as shown.
- The ticket's cases 1, 2 and 4, "Make usual" in a tab that had missed saves, and double presses on
  the planning buttons and in the shop.
- A meet called from two tabs by turns and collected in both at once, and Enter held from the last lift.
- A full storage, a save cut short, and saves with a debt or a number out of range.
- A five-lifter club in season 3, where no planning press took over 50 ms.
- In the rules alone, a coach who studies the logs and enters every meet. They won no title on seeds 0 to 12.

I had no real phone, screen reader or other browser.

### For the owner to decide

README.md allows each of these, but each could hurt a player. All start from a new career.

1. **Withdrawing a tapered lifter makes the taper their usual plan, even over one that was made usual.**
   On seed 1, pencil six Solid days for Bruno in week 6, and press "Make usual". Enter him for the Church
   Hall Open, press Taper, and withdraw him. All twelve weeks now have Taper, with no warning, and week 12
   falls from 218 kg to 205. Entering him again brings the plan back, but only until the week is trained.
   The ticket says that changing a meet week doesn't replace the plan, and a coach may have to withdraw
   someone for want of cash. Should a withdrawal count as replacing it?
2. **A later week that's made usual is easily lost, with its own six days.** With the same week 6, press
   Taper in week 1 at home, and then Build to take it back. Week 1 is as it was, but weeks 6 to 12 have
   Build, and the Solid days have to be entered again. Making week 3 usual wipes them too. A week that's only
   pencilled survives both, so "Make usual" leaves that week less safe. Should it keep its plan?
3. **"That's a good fit" can go with a season's forecast that's 9 kg out.** On seed 2, set Ada's sliders to
   gain very quickly, tire a little and recover steadily. It's called a good fit. Book her for the Nationals,
   which shows 221 kg and "Beats 2 of 5". Train eleven weeks as planned, and it shows 212 kg and
   "Beats 1 of 5". README.md accepts a loose fit "so long as a good fit forecasts well", but that's tested
   only a week ahead, where it held in every log that I tried. Should the page say that later weeks are rougher?

## 2027-01-09, a second look, at 94c1583

**One bug, in the forecast.** I left planning ahead to the review above, and played the rest of the built page in
Chromium, from 320 to 1,920 pixels wide. All of this was right:

- Three meets called by mouse, touch and arrow keys, one on a phone held sideways, with a tie and two lifters
  who went out. The slider, the bar and the saved weight agreed. So did each "Good for 2nd so far" and
  "111 for 1st" with places that I worked out separately.
- "Results" with 74 rows, sorted by every column. The scoreboard at eleven widths, with and without a narrow font.
- The sliders and the laptop by finger and from another tab, "Start over" during a meet, a reload while a week
  goes by, coming Back to the page, and storage that's blocked or cleared.
- In the rules alone, figures such as "beat 260 kg" against 2,699 results. Allowing for club-mates who placed
  higher, only two that beat such a figure missed its prize.

I had no real phone, screen reader or other browser.

### Bugs

1. **After some gentle weeks, "That's a good fit" goes with a forecast that's 9 or 10 kg out for this Saturday.**
   Each case starts from a new career, and enters nobody until the week that's named.

   | Seed | Until then | That week | The sliders: gains, tires, recovers | Forecast | With the true rates | Saturday's reading |
   |-|-|-|-|-|-|-|
   | 5 | Ada on Recover | Week 9: enter her by van, and press Build | slowly, very little, very quickly | 192 kg | 183 kg | 183 kg |
   | 9 | Ada on six Light days | The same | quickly, very easily, very slowly | 182 kg | 192 kg | 191 kg |
   | 11 | Mei on six Light days | Week 10: enter her, and press Build | Buy the laptop, and press "Find the best fit" | 185 kg | 192 kg | 191 kg |

   *What it did:* it said "That's a good fit." each time, with no warning. The first two are about 5% out, five
   days ahead, where luck is worth 2% at most. On seed 11 the laptop made the forecast worse, since the untouched
   sliders gave 190 kg.

   *The right answer:* a forecast near Saturday's total, or else not calling the guess good. README.md has the
   owner's ruling that a log needn't settle the rates "so long as a good fit forecasts well". It warns of an error
   this big only by week 12, and gives 2% for this week's taper.

   *How often:* I tried every good fit for Ada on seeds 0 to 12, in weeks 7, 9 and 12, which is 39 logs for each
   routine. This counts the logs in which at least one good fit was over 2% out for that week's meet.

   | Routine until then | With Taper | With Build | Worst |
   |-|-|-|-|
   | Build | 0 | 1 | 5 kg |
   | Six Solid days | 0 | 7 | 5 kg |
   | Six Heavy days | 1 | 0 | 4 kg |
   | Recover | 0 | 38 | 9 kg |
   | Six Light days | 2 | 39 | 13 kg |
   | Six days of rest | 25 | 39 | 14 kg |

   So a coach who trains hard and then tapers is hardly touched. Question 3 above is the same trouble, further ahead.

### For the owner to decide

1. **"Start again" can do nothing, without a word.** Press "Train the week", and open "How to play" and press
   "Start over" before the week has gone by. Confirm once it has. Both dialogs close, and the old career goes on
   in week 2. README.md allows it, as a question left open, and nothing is lost. Should the page say so?
2. **"Rows per page" goes once all the results fit.** With 74 results, choose 100, and the choice itself
   disappears, so there's nothing left to choose 25 with. Should it stay?
