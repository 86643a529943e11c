// How a game's day and time are written.
import locale
import time
import ../../src/game { Fixture }
import ./wording { say }

pub fn day_name(day: time.Date) -> Text {
  say(:day(locale.date(day, :weekday), locale.date(day, :month_and_day)))
}

// Kickoffs are by Leipzig's clocks wherever the reader is, so this is too.
pub fn leipzig_time(at: Moment) -> Text { locale.date_time(at, zone: "Europe/Berlin") }

pub view TimeAndPlace(fixture: Fixture) {
  <span class="game-where">"{locale.time(fixture.starts)} · " <bdi>{fixture.place}</bdi></span>
}
