test clock_text {
  0      => "00:00"
  82_800 => "23:00"
  86_400 => "00:00"
  91_815 => "01:30:15"
}

test seconds_text {
  0      => "0s"
  45     => "45s"
  2700   => "45m"
  3605   => "1h5s"
  90_000 => "25h"
}

test bytes_text {
  999                       => "999B"
  1000                      => "1.0kB"
  999_949                   => "999.9kB"
  999_950                   => "1.0MB"
  42_500_000_000            => "42.5GB"
  8_640_000_000_000_000_000 => "8.6EB"
}

test "a length of time reads back as it's printed" (seconds: u32) {
  expect Span.read(seconds_text(seconds)) == Span { length: Duration.from_seconds(seconds) }
}

test "MB is a power of 1,000 and MiB a power of 1,024" {
  expect Amount.read("40MB") == Amount { bytes: 40_000_000 }
  expect Amount.read("1.5MiB") == Amount { bytes: 1_572_864 }
  expect Amount.read("0") == Amount { bytes: 0 }
  expect Amount.read("-1MB") is none and Amount.read("lots") is none
}
