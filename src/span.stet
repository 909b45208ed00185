// Lengths of time as people write and read them, such as 2d12h.
import time
import ./cache { Seconds }

pub data Span { seconds: Seconds }

pub Span is Shown {
  fn text(self) -> Text { format(@seconds) }
}

pub Span is FromText {
  is_number = true  // A plain number is in seconds, as in a zone file.
  misfit = "must be a whole number of seconds up to 2147483647, such as 300, \"5m\" or \"2d12h\""

  fn read(text: Str) -> Span? {
    if text.parse_digits(10) is some(count) { return Span { seconds: try Seconds.of(count) } }
    duration = try time.parse_duration(text)
    if duration.round_down(1s) != duration { return none }
    Span { seconds: try Seconds.of(duration.seconds()) }
  }
}

const units: [(Int, Str); 4] = [(86_400, "d"), (3600, "h"), (60, "m"), (1, "s")]

// Never rounds, since a retirement that's shown a second early isn't safe.
pub fn format(seconds: Int) -> Text {
  require seconds >= 0

  if seconds == 0 { return "0s" }

  var text = "", left = seconds
  for (size, unit) in units {
    if left >= size { text.add("{left / size}{unit}") }
    left %= size
  }

  text
}
