// Lengths of time, amounts of log and times of day, as an administrator writes and reads them.
import settings
import time

pub const seconds_per_day = 86_400

pub type SecondOfDay = Int where 0 <= it < seconds_per_day

// A length of time, written as in "250ms", "45m" or "1h30m".
pub data Span { length: Duration }

pub Span is Shown {
  fn text(self) -> Text { time.format_duration(@length) }
}

pub Span is FromText {
  misfit = "must be a length of time, such as \"250ms\" or \"1h30m\""
  fn read(text: Str) -> Span? { Span { length: try time.parse_duration(text) } }
}

// An amount of log, written as in "4096", "40MB" or "1.5GiB".
pub data Amount { bytes: Int }

// A small b may mean bits, and `parse_size` would take it for bytes.
pub type SizeText = Text where not it.ends_with("b"), "sizes are in bytes, written with a capital B"

pub fn Amount.read(text: SizeText) -> Amount? {
  Amount { bytes: try settings.SizeBase.decimal.parse_size(text) }
}

pub Amount is StandIn {
  rejection = "must be a size, such as \"40MB\" or \"1.5GiB\""
  fn stand_in(self) -> SizeText { "{@bytes}" }
  fn from_stand_in(take text: SizeText) -> Amount? { Amount.read(text) }
}

// The time on the clock, this many seconds after some midnight.
pub fn clock_text(seconds: Size) -> Text {
  hour = seconds / 3600 % 24
  minute = seconds / 60 % 60
  text = "{hour.zero_pad(2)}:{minute.zero_pad(2)}"
  if seconds % 60 == 0 { text } else { "{text}:{(seconds % 60).zero_pad(2)}" }
}

// Exact, and without the parts that are zero.
pub fn seconds_text(seconds: Size) -> Text {
  if seconds == 0 { return "0s" }
  var text = ""
  for (count, unit) in [(seconds / 3600, "h"), (seconds / 60 % 60, "m"), (seconds % 60, "s")] {
    if count > 0 { text.add("{count}{unit}") }
  }

  text
}

// Rounded to a tenth of the largest unit that fits.
pub fn bytes_text(bytes: Int) -> Text {
  if bytes < 1000 { return "{bytes}B" }
  var amount = F64(bytes) / 1000.0
  for unit in ["kB", "MB", "GB", "TB", "PB"] {
    if amount < 999.95 { return "{amount.to_fixed(1)}{unit}" }
    amount /= 1000.0
  }

  "{amount.to_fixed(1)}EB"
}
