// The colors and small pieces that the screens share.
import extra/tui { Color, Frame, Style }
import ./contract { Contract }
import ./lab { Lab }
import ./ore { Grade, Load, Span }
import ./pit { Ground }
import ./words

pub const columns = 80
pub const rows = 24

pub const plain = Style {}
pub const faint = Style { dim: true }
pub const strong = Style { bold: true }
pub const key = Style { color: :cyan, bold: true }
pub const good = Style { color: :green }
pub const doubtful = Style { color: :yellow }
pub const bad = Style { color: :red }

// Richer ore is redder.
table ore_color(iron: Grade) -> Color {
  0..=559   => :numbered(248)
  560..=599 => :numbered(187)
  600..=629 => :numbered(180)
  630..=649 => :numbered(209)
  else      => :numbered(167)
}

// A load's number and weight, eight cells wide, on the color of its ore.
pub fn load_tag(edit frame: Frame, column: Int, row: Int, load: Load, lab: Lab) {
  style = Style { color: :numbered(16), background: ore_color(lab.reading(load).middle().iron) }
  frame.put(column, row, "#{load.number}".pad_end(4) + "{load.tons}t".pad_start(4), style)
}

// Green if all of the range meets the contract, red if none of it does, and otherwise yellow.
pub fn iron_style(range: Span, contract: Contract) -> Style {
  if range.low >= contract.min_iron {
    good
  } else if range.high >= contract.min_iron {
    doubtful
  } else {
    bad
  }
}

pub fn impurity_style(range: Span, contract: Contract) -> Style {
  if range.high <= contract.max_impurity {
    good
  } else if range.low <= contract.max_impurity {
    doubtful
  } else {
    bad
  }
}

// A load's iron, and under it its impurity, to go below its tag.
pub fn stacked_grades(
  edit frame: Frame,
  column: Int,
  row: Int,
  load: Load,
  lab: Lab,
  contract: Contract,
) {
  range = lab.reading(load)
  frame.put(column + 2, row, words.span(range.iron), iron_style(range.iron, contract))
  frame.put(
    column + 2,
    row + 1,
    words.span(range.impurity),
    impurity_style(range.impurity, contract),
  )
}

// The same on one row, ten cells wide.
pub fn grades(edit frame: Frame, column: Int, row: Int, load: Load, lab: Lab, contract: Contract) {
  range = lab.reading(load)
  frame.put(column, row, words.span(range.iron), iron_style(range.iron, contract))
  frame.put(
    column + 6,
    row,
    words.span(range.impurity).pad_start(4),
    impurity_style(range.impurity, contract),
  )
}

pub fn heading(
  edit frame: Frame,
  column: Int,
  row: Int,
  width: Size,
  title: Str,
  style: Style = strong,
) {
  frame.put(column, row, "─".repeat(width), faint)
  frame.put(column + 1, row, " {title} ", style)
}

// Each hint is a key and what it does.
pub fn key_hints(edit frame: Frame, column: Int, row: Int, hints: [(Str, Str)]) {
  var at = column
  for (name, action) in hints {
    frame.put(at, row, name, key)
    frame.put(at + name.char_count() + 1, row, action, plain)
    at += name.char_count() + action.char_count() + 3
  }
}

pub fn title_bar(edit frame: Frame, seed: Int, ground: Ground, earnings: Int) {
  style = Style { reverse: true, bold: true }
  kind = if ground is :mixed { "Mixed shift" } else { "Shift" }
  status = "{kind} {seed}   Earned {words.dollars(earnings)} "
  frame.put(0, 0, status.pad_start(columns), style)
  frame.put(1, 0, "WHERE THIS TRUCK DUMPS", style)
}
