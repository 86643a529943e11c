// A season runs from July to June, and goes by the year in which it starts.
import time

pub type Season = Int where -1 <= it <= 9999  // These cover every date.

pub fn season_of(day: time.Date) -> Season {
  if day.month >= 7 { day.year } else { day.year - 1 }
}

pub fn season_name(season: Season) -> Text { "{season}/{((season + 1) % 100).zero_pad(2)}" }

expect season_of(time.Date { year: 2027, month: 6, day: 30 }) == 2026
expect season_of(time.Date { year: 2027, month: 7, day: 1 }) == 2027
expect season_name(2099) == "2099/00"
