// The screen on which the coach plans a week.
import widgets/tabs
import ../career
import ../drawing/gym { GymScene }
import ../rules/budget { budget, first_shortfall }
import ../rules/people { Person }
import ../words { dollars, short_in_week }
import ./log_page { LogPage }
import ./planner { Planner }
import ./results { Results }
import ./saturday { Saturday }
import ./season { Season }
import ./season_forecast { SeasonForecast }
import ./season_strip { SeasonStrip }
import ./shop { Doorstep, Shop }
import ./tips { Tip }

table Desk  | title: Str {
  training  | "Training"
  season    | "Season"
  equipment | "Equipment"
  results   | "Results"
}

// club_screen.css has the same width.
const one_column = "(width < 62rem)"

pub view ClubScreen() {
  var desk = Desk.training
  var in_notebook = Person.ada

  // The season's chart goes beside its table if there's room, where it stays in sight.
  var has_one_column = Window.matches_media(one_column)

  task follow_the_window {
    loop {
      await Window.wait_for(["resize"])
      @has_one_column = Window.matches_media(one_column)
    }
  }

  <main class="club">
    <SeasonStrip/>
    <div class="column">
      <div class="scene"><GymScene club={career.game.club} day={career.day_shown}/></div>
      <section class="panel desk">
        <tabs.Tabs
          id="desk"
          aria-label="The club"
          items={Desk.all}
          selected={@desk}
          on.select={@desk = value}
        >
          view label(tab) { {tab.title} }
        </tabs.Tabs>
        <tabs.Panel id="desk">
          match @desk {
            :training => <Planner in_notebook={edit @in_notebook}/>
            :season => {
              if @has_one_column { <SeasonForecast in_notebook={edit @in_notebook}/> }
              <Season in_notebook={edit @in_notebook}/>
            }
            :equipment => <Shop/>
            :results => <Results placings={career.game.club.books.placings}/>
          }
        </tabs.Panel>
      </section>
    </div>
    <div class="rail">
      <div class="column side">
        <Tip/>
        <Saturday/>
        if @desk == :season and not @has_one_column {
          <SeasonForecast class="panel" in_notebook={edit @in_notebook}/>
        }
        if career.game.club.lifter(@in_notebook) is some(lifter) {
          <LogPage key={lifter.person} lifter={lifter}/>
        }
        if career.game.club.next_recruit() is some(recruit) { <Doorstep recruit={recruit}/> }
      </div>
    </div>
  </main>
}

pub view GoBar() {
  live bill = career.game.bill()
  live shortfall = @bill.total() - career.game.club.books.cash()
  live can_train = @shortfall <= 0 and not career.train.running
  live items = [("entries", @bill.entries), ("travel", @bill.fares), ("massages", @bill.massages)]
    .filter(((_, amount)) => amount > 0)
    .map(((item, amount)) => "{item} {dollars(amount)}")

  <footer class="go-bar">
    <p id="bill" role="status">
      if @items.is_empty() {
        "This week costs nothing."
      } else {
        "This week costs {dollars(@bill.total())}: {@items.join(", ")}."
      }
      if career.game.trip is some(trip) and trip.party.is_empty() {
        <b>" Nobody is entered for the {trip.meet.title}."</b>
      }
      if @shortfall > 0 {
        <strong class="danger">" You're {dollars(@shortfall)} short."</strong>
      } else if first_shortfall(budget(career.game)) is some(later) {
        <strong class="warning">" Without prizes, you're {short_in_week(later)}."</strong>
      }
    </p>
    // A button that's really disabled would lose the focus.
    <button
      class="primary"
      aria-disabled={not @can_train}
      on.click={if @can_train { career.train() }}
      on.keydown={
        if event.key is "Enter" | " " and (event.repeat or not @can_train) {
          event.prevent_default()
        }
      }
    >
      if career.game.has_entries() { "Train, then compete" } else { "Train the week" }
    </button>
  </footer>
}
