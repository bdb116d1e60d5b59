import widgets/dialog
import widgets/tabs
import ./clock
import ./controls { Controls }
import ./courtship { Courtship }
import ./diary { Diary }
import ./ending { Outcome, StartOver }
import ./game
import ./hand
import ./her_view { HerView }
import ./notebook { Notebook }
import ./report { Report }
import ./rules/season { Season, last_day }
import ./shown
import ./stage { Stage }
import ./young_males { YoungMales }

// No handler throws a season away unless it's over, or the player has said yes.
claim before game.begin_season(leaving) {
  dialog.confirm returned true or Season.is_over(self: leaving.season) returned true
}

// Nothing is saved except by `change`, which leaves alone a game that the player hasn't seen.
claim never uses Storage.set except [game.change]

table Outlook | label: Str {
  stage       | "The stage"
  hers        | "Her view"
  young       | "Young males"
  diary       | "Diary"
}

var outlook = Outlook.stage

task watch_him_work {
  run while clock.is_night

  @outlook = :stage
}

fn look_at(chosen: Outlook) {
  hand.let_go()
  clock.skip_to_dawn()
  @outlook = chosen
}

view Page() {
  <main class="page dark" on.keydown.escape={hand.let_go()}>
    <header>
      <h1>"The Bowerbird " <em>"Disagrees"</em></h1>
      <p class="day">"Day {shown.season.day()} of {last_day}"</p>
      <StartOver/>
    </header>
    <div class="clearing">
      <tabs.Tabs
        id="outlook"
        aria-label="Where to look"
        items={Outlook.all}
        selected={@outlook}
        on.select={look_at(value)}
      >
        view label(choice) { {choice.label} }
      </tabs.Tabs>
      <tabs.Panel id="outlook">
        match @outlook {
          :stage => <Stage key={shown.season.seed}/>
          :hers => <HerView/>
          :young => <YoungMales/>
          :diary => <Diary/>
        }
      </tabs.Panel>
      <Controls is_at_stage={@outlook == :stage}/>
    </div>
    <aside>
      if shown.season.is_over() { <Outcome/> }
      <Report/><Courtship/><Notebook/>
    </aside>
  </main>
}
