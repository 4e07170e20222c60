// How figures, advice and refusals are written on the screen.
import ./advice { Need }
import ./ore { Grade, Span }
import ./shift { Refusal }

// 613 is "61.3".
pub fn grade(tenths: Grade) -> Text { "{tenths / 10}.{tenths % 10}" }

// An exact figure is "61.3", and a range is "58–63" or "58.2–63.0". Nothing is rounded.
pub fn span(range: Span) -> Text {
  if range.low == range.high { return grade(range.low) }
  if range.low % 10 == 0 and range.high % 10 == 0 { return "{range.low / 10}–{range.high / 10}" }
  "{grade(range.low)}–{grade(range.high)}"
}

expect span(Span { low: 613, high: 613 }) == "61.3"
expect span(Span { low: 40, high: 40 }) == "4.0"
expect span(Span { low: 580, high: 630 }) == "58–63"
expect span(Span { low: 5, high: 630 }) == "0.5–63.0"

pub fn dollars(amount: Int) -> Text {
  if amount < 0 { "-${amount.abs().with_commas()}" } else { "${amount.with_commas()}" }
}

expect dollars(81_200) == "$81,200" and dollars(-300) == "-$300"

pub fn dollar_span(least: Int, most: Int) -> Text {
  if least == most { dollars(least) } else { "{dollars(least)}–{dollars(most)}" }
}

// What a try would gain, from the least to the most.
pub fn gain(least: Int, most: Int) -> Text {
  if least >= 0 { return "Gains {dollar_span(least, most)}." }
  if most <= 0 { return "Loses {dollar_span(-most, -least)}." }
  "Between {dollars(least)} and +{dollars(most)}."
}

expect gain(0, 0) == "Gains $0." and gain(0, 7623) == "Gains $0–$7,623."
expect gain(-300, -300) == "Loses $300." and gain(-2298, 0) == "Loses $0–$2,298."
expect gain(-300, 7623) == "Between -$300 and +$7,623."

// The advice's four answers, which the rules screen quotes.
pub const any_ore = "any ore will do"
pub const rest_needs = "the rest needs"
pub const long_shot = "a fix is a long shot"
pub const past_fixing = "the rest can't fix it"

// The sign is "≥" for iron, and "≤" for impurity.
pub fn need(sign: Str, answer: Need) -> Text {
  match answer {
    :any_ore => any_ore
    :grade(tenths) => "{rest_needs} {sign} {grade(tenths)}"
    :long_shot => long_shot
    :past_fixing => past_fixing
  }
}

pub table refusal(reason: Refusal) -> Str {
  :shift_over     => "The shift is over."
  :train_due      => "The trucks have to wait. Press Enter to send the train."
  :train_not_due  => "The train isn't due to leave yet."
  :train_full     => "The train is full."
  :pile_full      => "That pile is full."
  :pile_empty     => "That pile is empty."
  :no_rushes_left => "There are no rushes left in this shift."
  :no_such_load   => "There's no such load."
  :has_result     => "That load already has its result."
  :dumped         => "That load has been dumped."
  :shipped        => "That load has been shipped."
  :not_in_view    => "That truck isn't in view yet."
}
