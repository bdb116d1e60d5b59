// How long the female has stayed on each morning so far.
import ./game
import ./rules/season { last_day }
import ./rules/visitor { seconds_stayed, seconds_to_win }
import ./wording { duration }

// A bar of this many seconds fills the chart. It's about the best that a season's finds allow.
const tallest_bar = 400

pub view Courtship() {
  live stays = game.current.nights.map(night => seconds_stayed(game.current, night))

  <section class="courtship">
    <div>
      <h2>
        if @stays.last() is some(seconds) {
          "She stayed {duration(seconds)}"
        } else {
          "She visits at dawn"
        }
      </h2>
      <p>"It takes a visit of {duration(seconds_to_win)} on day {last_day} to win her."</p>
    </div>
    <ol aria-label="Her visits" style.--goal="{percent(seconds_to_win)}%">
      for day in 2..=last_day {
        seconds = @stays.get(day - 2)
        <li aria-label="Day {day}: {seconds.map(duration) else "still to come"}">
          if seconds is some(stay) {
            <div
              class="bar"
              class.enough={stay >= seconds_to_win}
              style.height="{percent(stay)}%"
              title={duration(stay)}
            ></div>
          }
          <small>"{day}"</small>
        </li>
      }
    </ol>
  </section>
}

fn percent(seconds: Int) -> Int { min(seconds, tallest_bar) * 100 / tallest_bar }
