# Reviews

## 2027-01-09, at e763876

**No bug found.** I read the rules and the screens, and played the built page in Chromium, by mouse, touch
and keyboard, from 320 to 1,280 pixels wide.

- Three careers, from new or from a save, played to their end with some 600 random planning presses and
  reloads. Every week logged the days and cost the bill that "Season" had shown, and every prize was paid
  as shown.
- The ticket's cases 1, 2 and 4, "Make usual" in a tab that had missed saves, and double presses on
  the planning buttons and in the shop.
- A meet called from two tabs by turns and collected in both at once, and Enter held from the last lift.
- A full storage, a save cut short, and saves with a debt or a number out of range.
- A five-lifter club in season 3, where no planning press took over 50 ms.
- In the rules alone, a coach who studies the logs and enters every meet. They won no title on seeds 0 to 12.

I had no real phone, screen reader or other browser.

### For the owner to decide

README.md allows each of these, but each could hurt a player. All start from a new career.

1. **Withdrawing a tapered lifter makes the taper their usual plan, even over one that was made usual.**
   On seed 1, pencil six Solid days for Bruno in week 6, and press "Make usual". Enter him for the Church
   Hall Open, press Taper, and withdraw him. All twelve weeks now have Taper, with no warning, and week 12
   falls from 218 kg to 205. Entering him again brings the plan back, but only until the week is trained.
   The ticket says that changing a meet week doesn't replace the plan, and a coach may have to withdraw
   someone for want of cash. Should a withdrawal count as replacing it?
2. **A later week that's made usual is easily lost, with its own six days.** With the same week 6, press
   Taper in week 1 at home, and then Build to take it back. Week 1 is as it was, but weeks 6 to 12 have
   Build, and the Solid days have to be entered again. Making week 3 usual wipes them too. A week that's only
   pencilled survives both, so "Make usual" leaves that week less safe. Should it keep its plan?
3. **"That's a good fit" can go with a season's forecast that's 9 kg out.** On seed 2, set Ada's sliders to
   gain very quickly, tire a little and recover steadily. It's called a good fit. Book her for the Nationals,
   which shows 221 kg and "Beats 2 of 5". Train eleven weeks as planned, and it shows 212 kg and
   "Beats 1 of 5". README.md accepts a loose fit "so long as a good fit forecasts well", but that's tested
   only a week ahead, where it held in every log that I tried. Should the page say that later weeks are rougher?
