// Puts a replay into words.

pub fn clock(second: Int) -> Text { "{second / 60}:{(second % 60).zero_pad(2)}" }

expect clock(7) == "0:07" and clock(125) == "2:05"
