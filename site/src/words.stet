// How the screens write lengths, days, times and changes to a call.
import time
import zone
import ../../src/differences { Difference }

// A length as it's written for a track, such as 3:05.
pub fn length(seconds: Int) -> Text { "{seconds / 60}:{(seconds % 60).zero_pad(2)}" }

expect length(0) == "0:00" and length(185) == "3:05" and length(3_720) == "62:00"

pub fn weekday(day: time.Date) -> Text { zone.format("%A", day.start_of_day()) }
pub fn date(day: time.Date) -> Text { zone.format("%A %-d %B %Y", day.start_of_day()) }
pub fn clock(at: time.TimeOfDay) -> Text { "{at.hour.zero_pad(2)}:{at.minute.zero_pad(2)}" }

pub fn countdown(day: time.Date, today: time.Date) -> Text {
  match day.day_number() - today.day_number() {
    0 => "Today"
    1 => "Tomorrow"
    days => "In {days} days"
  }
}

expect countdown(time.Date.from_day_number(8), time.Date.from_day_number(7)) == "Tomorrow"

pub fn difference(what: Difference) -> Text {
  match what {
    :starts(at, some(was)) => "{clock(at)}, was {clock(was)}"
    :starts(at, none) => clock(at)
    :venue(at, some(was)) => "{at}, was {was}"
    :venue(at, none) => at
    :gained(part) => "New: {part.title}, {part.name}"
    :lost(part) => "No longer: {part.title}, {part.name}"
  }
}

expect difference(:starts(time.TimeOfDay.from_ms_since_midnight(0), none)) == "00:00"
expect difference(:venue("Orlando", none)) == "Orlando"
