// The female, who looks in at every dawn. Her kind shaped his taste, so she shares it, but she has
// wishes of her own too.
import ./season { Season }

pub const seconds_per_wish = 20

// `score` is his score at that dawn, and `granted` counts her wishes up to and including its own.
pub data Stay { score: Int, granted: Int }

pub fn Stay.seconds(self) -> Int {
  claim result == max(@score + 20 * @granted, 0)

  max(@score + seconds_per_wish * @granted, 0)
}

// Returns how much longer she stayed than she would have with no wish granted.
pub fn Stay.seconds_from_wishes(self) -> Int {
  // A wish never shortens a stay, and wishes get no more credit than they've earned.
  claim if @granted >= 0 { result == min(20 * @granted, @seconds()) and result >= 0 }

  @seconds() - Stay { ..self, granted: 0 }.seconds()
}

// Returns her stay at the dawn that followed this day.
pub fn stay_after(season: Season, day: Int) -> Stay {
  require 1 <= day <= season.nights.size
  claim result.score == season.taste.score(season.nights[day - 1].dawn())

  // Each wish counts once, at its own dawn and at every later one.
  claim result.granted
    == Int(day >= 5 and season.is_granted(5))
      + Int(day >= 6 and season.is_granted(6))
      + Int(day >= 7 and season.is_granted(7))
      + Int(day >= 8 and season.is_granted(8))
      + Int(day >= 9 and season.is_granted(9))

  var granted = 0
  for earlier in 1..=day {
    if season.is_granted(earlier) { granted += 1 }
  }

  Stay { score: season.taste.score(season.nights[day - 1].dawn()), granted }
}

// She chooses him if the last dawn holds her for this long.
pub fn seconds_to_win(season: Season) -> Int {
  if season.has_wishes() { 400 } else { 300 }
}

pub fn is_won(season: Season) -> Bool {
  claim result
    == (season.day() == 10
      and stay_after(season, 9).seconds() >= if season.has_wishes() { 400 } else { 300 })

  season.is_over() and stay_after(season, season.nights.size).seconds() >= seconds_to_win(season)
}
