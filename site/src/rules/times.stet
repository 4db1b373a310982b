// Reads and writes the seconds of a situation as times, such as 1:29.

pub fn clock(second: Int) -> Text { "{second / 60}:{(second % 60).zero_pad(2)}" }

expect clock(7) == "0:07" and clock(125) == "2:05"

// Reads a time such as "1:29", or a number of seconds.
pub fn read_clock(text: Str) -> Int? {
  (minutes, some(seconds)) = text.trim().cut(':') else return text.trim().to_int()
  if seconds.size != 2 { return none }
  within = try u8.of(try seconds.parse_digits(10))
  if within >= 60 { return none }
  Int(try u8.of(try minutes.parse_digits(10))) * 60 + within
}

expect read_clock(" 1:29 ") == 89 and read_clock("89") == 89
expect read_clock(each("", "1:", "1:5", "1:60", "-0:05", ":30", "1.5")) is none

pub fn span(from: Int, until: Int) -> Text { "{clock(from)}–{clock(until)}" }
