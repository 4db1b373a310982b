// How a sweep's values are written and read, in its form and on its card.
import ./situation { Situation }
import ./sweep { Refusal, Subject, highest_value, max_values }
import ./times { clock, read_clock, span }

// `unit` goes in the label of a field, and `sign` after a value that's shown without one.
pub table Scale | unit: Str    | sign: Str {
  percent       | "in percent" | "%"
  time          | "as a time"  | ""
}

pub fn scale_of(subject: Subject) -> Scale {
  if subject == :battery { :percent } else { :time }
}

// Returns a value as it's typed in a field.
pub fn Scale.write(self, value: Int) -> Text {
  match self {
    :percent => "{value}"
    :time => clock(value)
  }
}

pub fn Scale.read(self, text: Str) -> Int? {
  match self {
    :percent => text.trim().to_int()
    :time => read_clock(text)
  }
}

// A new range goes from 0 to here: every percent, or as many of the seconds as a sweep can have.
pub fn Scale.offered_end(self, situation: Situation) -> Int {
  match self {
    :percent => 100
    :time => min(situation.seconds, max_values) - 1
  }
}

pub fn describe_value(subject: Subject, value: Int) -> Text {
  scale = scale_of(subject)
  scale.write(value) + scale.sign
}

pub fn describe_range(subject: Subject, from: Int, to: Int) -> Text {
  last = describe_value(subject, to)
  if from == to { last } else { "{scale_of(subject).write(from)}–{last}" }
}

// The values are in order. Neighbors are joined into a range.
pub fn describe_values(subject: Subject, values: [Int]) -> Text {
  var ranges = List<(Int, Int)>()
  for value in values {
    if ranges.last() is some((from, to)) and to + 1 == value {
      ranges[ranges.size - 1] = (from, value)
    } else {
      ranges.push((value, value))
    }
  }

  ranges.map(((from, to)) => describe_range(subject, from, to)).join(", ")
}

expect describe_values(:battery, [0, 2, 3, 100]) == "0%, 2–3%, 100%"
expect describe_values(:event(0), [21, 59, 60, 61]) == "0:21, 0:59–1:01"

pub fn describe_subject(situation: Situation, subject: Subject) -> Text {
  :event(index) = subject else return "Starting battery"
  event = situation.events[index]
  "Start of {event.trouble.label} ({span(event.from, event.until)})"
}

pub fn describe_variant(varied: Situation, subject: Subject) -> Text {
  :event(index) = subject else return "starting battery {varied.battery}%"
  event = varied.events[index]
  "{event.trouble.label} at {span(event.from, event.until)}"
}

pub fn describe_refusal(situation: Situation, subject: Subject, refusal: Refusal) -> Text {
  match refusal {
    :backward => "The range is backward."
    :oversized => "A sweep can have at most {max_values} values."
    :out_of_bounds => "Keep within {describe_range(subject, 0, highest_value(situation, subject))}."
  }
}
