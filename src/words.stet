// How lengths and times are written on the screen.
import ./geometry { meter }

pub fn meters(length: Int) -> Text { "{((length + meter / 2) / meter).with_commas()} m" }

pub fn clock(seconds: Int) -> Text { "{seconds / 60}:{(seconds % 60).zero_pad(2)}" }

expect meters(149) == "1 m" and meters(123_450) == "1,235 m"
expect clock(65) == "1:05"
