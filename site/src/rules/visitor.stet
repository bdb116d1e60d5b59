// The female, who looks in at every dawn. Her kind shaped his taste, so she shares it.
import ./night { Night }
import ./season { Season }

// She chooses him if the last dawn holds her for this long.
pub const seconds_to_win = 300

// Returns how long she stayed on the morning after this night.
pub fn seconds_stayed(season: Season, night: Night) -> Int {
  max(season.taste.score(night.dawn()), 0)
}

pub fn is_won(season: Season) -> Bool {
  last = season.nights.last() else return false
  season.is_over() and seconds_stayed(season, last) >= seconds_to_win
}
