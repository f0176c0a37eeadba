// How the screens write lengths, days and times.

// A length as it's written for a track, such as 3:05.
pub fn length(seconds: Int) -> Text { "{seconds / 60}:{(seconds % 60).zero_pad(2)}" }

expect length(0) == "0:00" and length(185) == "3:05" and length(3_720) == "62:00"
