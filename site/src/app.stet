import ./game
import ./season { last_day }
import ./stage { Stage }

view Page() {
  <main class="page dark">
    <header>
      <h1>"The Bowerbird " <em>"Disagrees"</em></h1>
      <p class="day">"Day {game.current.day()} of {last_day}"</p>
    </header>
    <div class="clearing"><Stage/></div>
  </main>
}
