// How long the female has stayed on each morning so far.
import ./game
import ./rules/season { last_day }
import ./rules/visitor { seconds_to_win, stay_after }
import ./wording { duration }

// A bar this many seconds over the goal fills the chart. It's about the best that a season allows.
const headroom = 100

pub view Courtship() {
  live stays =
    List.filled_by(game.current.nights.size, i => stay_after(game.current, i + 1).seconds())
  live goal = seconds_to_win(game.current)

  <section class="courtship">
    <div>
      <h2>
        if @stays.last() is some(seconds) {
          "She stayed {duration(seconds)}"
        } else {
          "She visits at dawn"
        }
      </h2>
      <p>"It takes a visit of {duration(@goal)} on day {last_day} to win her."</p>
    </div>
    <ol aria-label="Her visits" style.--goal="{percent(@goal, @goal)}%">
      for day in 2..=last_day {
        seconds = @stays.get(day - 2)
        <li aria-label="Day {day}: {seconds.map(duration) else "still to come"}">
          if seconds is some(stay) {
            <div
              class="bar"
              class.enough={stay >= @goal}
              style.height="{percent(stay, @goal)}%"
              title={duration(stay)}
            ></div>
          }
          <small>"{day}"</small>
        </li>
      }
    </ol>
  </section>
}

fn percent(seconds: Int, goal: Int) -> Int { min(seconds * 100 / (goal + headroom), 100) }
