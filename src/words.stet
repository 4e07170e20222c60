// How figures are written on the screen.
import ./ore { Grade, Span }

// 613 is "61.3".
pub fn grade(tenths: Grade) -> Text { "{tenths / 10}.{tenths % 10}" }

// An exact figure is "61.3", and a range is "58–63" or "58.2–63.0". Nothing is rounded.
pub fn span(range: Span) -> Text {
  if range.low == range.high { return grade(range.low) }
  if range.low % 10 == 0 and range.high % 10 == 0 { return "{range.low / 10}–{range.high / 10}" }
  "{grade(range.low)}–{grade(range.high)}"
}

expect span(Span { low: 613, high: 613 }) == "61.3"
expect span(Span { low: 40, high: 40 }) == "4.0"
expect span(Span { low: 580, high: 630 }) == "58–63"
expect span(Span { low: 5, high: 630 }) == "0.5–63.0"
