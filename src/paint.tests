// The standard contract asks for at least 62.0 iron, and at most 5.0 impurity.

test "a range is green only if all of it meets the contract, and red only if none does" {
  for (low, high, style) in [
    (620, 650, good),
    (619, 650, doubtful),
    (590, 620, doubtful),
    (590, 619, bad),
  ] {
    expect iron_style(Span { low, high }, :standard) == style
  }

  for (low, high, style) in [
    (30, 50, good),
    (30, 51, doubtful),
    (50, 70, doubtful),
    (51, 70, bad),
  ] {
    expect impurity_style(Span { low, high }, :standard) == style
  }
}

test "ore changes color at 56, 60, 63 and 65% iron, and nowhere else" {
  changes =
    List.filled_by(1000, at => at + 1).filter(iron => ore_color(iron) != ore_color(iron - 1))
  expect changes == [560, 600, 630, 650]
}
