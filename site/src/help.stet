// How to play, and the way to start again.
import widgets/dialog
import ./career

pub view Help(on.close) {
  fn start_over() {
    began = career.saves_seen
    detail = "This career will be lost, and the lifters' rates will be dealt afresh."
    if await dialog.confirm(
      "Start a new career?",
      detail: detail,
      accept: "Start again",
      is_destructive: true,
    ) {
      await career.start_over(began)
      await on.close()
    }
  }

  <dialog.Dialog aria-label="How to play" class="help" on.close={on.close()}>
    <h2 tabindex="-1" autofocus>"How to play"</h2>
    <p>"You have three seasons to take a lifter from the garage to the national title."</p>
    <dl>
      <dt>"Train"</dt>
      <dd>
        "A session tires a lifter at once, and makes them stronger over the next week or two. Tiredness fades in days, and fitness lasts for months. The more tired they are, the less a session builds."
      </dd>
      <dt>"Learn"</dt>
      <dd>
        "Each lifter gains, tires and recovers at their own rates, and nobody will tell you them. Move the sliders until the red line follows the dots in their log. The forecasts are only as good as your guess, and many guesses may fit one log. Yours is a good fit if they all forecast this Saturday within 3 kg of it, as the week is planned now. Otherwise you're told the range that the log allows. The further ahead, the rougher the forecast, even with a good fit."
      </dd>
      <dt>"Peak"</dt>
      <dd>
        "Ease off before a meet, and the tiredness lifts to show the strength underneath. But a taper builds little, and a meet and its journey build nothing, so you can't peak for them all."
      </dd>
      <dt>"Pick"</dt>
      <dd>
        "A meet tires a lifter, and also wears 14 kg off their total. That heals by 1 kg a night, and no rest, massage or hotel makes it quicker. If they compete again before it has healed, what's left comes out of their fitness, and has to be trained back. So a meet the week after another costs 7 kg of fitness, even in a new season, and one two weeks after costs none. Enter a lifter, and their chart shows it all."
      </dd>
      <dt>"Plan"</dt>
      <dd>
        "Season shows everyone's forecast for each Saturday to week 12, and the cash that's left if nothing is won. Pick a lifter's week to pencil in a plan, to book up to three for its meet, or to choose their travel. It's all set when the week comes, and can still be changed. Nothing is paid until the week is trained, and nobody is withdrawn if you're short. A week with nothing pencilled follows the usual plan, which is the latest one at home that wasn't pencilled, or that you made usual. Usual rubs a pencilled week out."
      </dd>
      <dt>"Keep"</dt>
      <dd>
        "A pencilled week or a meet week lasts for that week alone, unless you press Make usual. Then its six days are the usual plan from that week on, and next season starts with them. Other pencilled weeks keep their own plans. Changing this week at home, when it isn't pencilled, changes the usual plan only until the first later week that you've made usual. Once that week has come, its plan can be replaced like any other. Make usual in an earlier week does replace it. Withdrawing a lifter changes no later week. This week keeps its six days, and is pencilled if they aren't the usual plan."
      </dd>
      <dt>"Lift"</dt>
      <dd>
        "There are three attempts at the snatch, and three at the clean and jerk. The best good one of each makes the total, and three misses at either leave no total. The weight can never go down. Luck is worth 2% at most."
      </dd>
      <dt>"Grow"</dt>
      <dd>
        "Prize money buys equipment, massages, better travel and bigger premises. Winnings bring stronger recruits to the door."
      </dd>
    </dl>
    <footer>
      <button class="ghost" on.click={await start_over()}>"Start over"</button>
      <button class="primary" on.click={on.close()}>"Got it"</button>
    </footer>
  </dialog.Dialog>
}
