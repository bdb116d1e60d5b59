import ./controls { Controls }
import ./game
import ./hand
import ./report { Report }
import ./season { last_day }
import ./stage { Stage }

view Page() {
  <main class="page dark" on.keydown.escape={hand.let_go()}>
    <header>
      <h1>"The Bowerbird " <em>"Disagrees"</em></h1>
      <p class="day">"Day {game.current.day()} of {last_day}"</p>
    </header>
    <div class="clearing"><Stage/><Controls/></div>
    <aside><Report/></aside>
  </main>
}
