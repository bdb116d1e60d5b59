// How long the female has stayed on each morning so far.
import ./rules/season { first_visit_day, last_day }
import ./rules/visitor { Stay, latest_stay, seconds_per_wish, seconds_to_win, stay_on }
import ./shown
import ./wording { duration, stay_length, wish_share }

// A bar this many seconds over the goal fills the chart. It's about the best that a season allows.
const headroom = 100

pub view Courtship() {
  live latest = latest_stay(shown.season)
  live goal = seconds_to_win(shown.season)

  <section class="courtship">
    <div>
      <h2>
        if @latest is some(stay) {
          "She stayed {duration(stay.seconds())}"
        } else {
          "She visits at dawn"
        }
      </h2>
      if @latest is some(stay) and stay.granted > 0 { <Share stay={stay}/> }
      <p>"It takes a visit of {duration(@goal)} on day {last_day} to win her."</p>
    </div>
    <ol aria-label="Her visits" style.--goal="{percent(@goal, @goal)}%">
      for day in first_visit_day..=last_day {
        visit = stay_on(shown.season, day)
        <li aria-label="Day {day}: {visit.map(stay_length) else "still to come"}">
          if visit is some(stay) { <Bar stay={stay} goal={@goal}/> }
          <small>"{day}"</small>
        </li>
      }
    </ol>
  </section>
}

view Share(stay: Stay) {
  <p class="share">
    {wish_share(stay)}
    if stay.score < 0 {
      ", which earned {duration(seconds_per_wish * stay.granted)} before the stage cost {duration(-stay.score)}"
    }
    "."
  </p>
}

view Bar(stay: Stay, goal: Int) {
  <div
    class="bar"
    class.enough={stay.seconds() >= goal}
    style.height="{percent(stay.seconds(), goal)}%"
    title={stay_length(stay)}
  >
    if stay.seconds_from_wishes() > 0 {
      <div class="wished" style.height="{stay.seconds_from_wishes() * 100 / stay.seconds()}%"></div>
    }
  </div>
}

fn percent(seconds: Int, goal: Int) -> Int { min(seconds * 100 / (goal + headroom), 100) }
