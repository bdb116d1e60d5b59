// The female, who looks in at every dawn. Her kind shaped his taste, so she shares it, but she has
// wishes of her own too.
import ./season { Season, first_visit_day, night_before }

pub const seconds_per_wish = 20

// The goal was 300 seconds until she had wishes, which can add 100. A season that was saved before
// then has no way to earn those, so it keeps the goal that it began with.
const goal_with_wishes = 400
const goal_without_wishes = 300

// `score` is his score at that dawn, and `granted` counts her wishes up to and including its own.
pub data Stay { score: Int, granted: Int }

pub fn Stay.seconds(self) -> Int {
  claim result == max(@score + 20 * @granted, 0)

  max(@score + seconds_per_wish * @granted, 0)
}

// Returns how much longer she stayed than she would have with no wish granted.
pub fn Stay.seconds_from_wishes(self) -> Int {
  // A wish never shortens a stay, and wishes get no more credit than they've earned.
  claim if @granted >= 0 { result == min(20 * @granted, @seconds()) and result >= 0 }

  @seconds() - Stay { ..self, granted: 0 }.seconds()
}

// Returns her stay at this day's dawn, if she has made that visit.
pub fn stay_on(season: Season, day: Int) -> Stay? {
  claim (result is not none) == (2 <= day <= season.day())
  claim if result is some(stay) {
    stay.score == season.taste.score(season.nights[day - 2].dawn())
  }

  // Each wish counts once, at its own dawn and at every later one.
  claim if result is some(stay) {
    stay.granted
      == Int(day >= 6 and season.is_granted_on(6))
        + Int(day >= 7 and season.is_granted_on(7))
        + Int(day >= 8 and season.is_granted_on(8))
        + Int(day >= 9 and season.is_granted_on(9))
        + Int(day >= 10 and season.is_granted_on(10))
  }

  night = try night_before(day, season.nights)
  var granted = 0
  for earlier in first_visit_day..=day {
    if season.is_granted_on(earlier) { granted += 1 }
  }

  Stay { score: season.taste.score(night.dawn()), granted }
}

// Returns this morning's stay, of which day 1 has none.
pub fn latest_stay(season: Season) -> Stay? { stay_on(season, season.day()) }

// She chooses him if the last dawn holds her for this long.
pub fn seconds_to_win(season: Season) -> Int {
  if season.has_wishes() { goal_with_wishes } else { goal_without_wishes }
}

pub fn is_won(season: Season) -> Bool {
  claim result
    == (season.day() == 10
      and stay_on(season, 10) is some(last)
      and last.score + 20 * last.granted >= if season.has_wishes() { 400 } else { 300 })

  season.is_over()
    and latest_stay(season) is some(stay)
    and stay.seconds() >= seconds_to_win(season)
}
