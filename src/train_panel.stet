// The train that's being loaded, and how its blend compares with its contract.
import extra/tui { Frame, Style }
import ./advice { Advice }
import ./contract { Contract }
import ./forecast { blend_range, pay_range }
import ./lab { Lab }
import ./ore { Grade, Load, Span, contents }
import ./paint { faint, plain, strong }
import ./shift { Shift }
import ./words
import ./yard { wagons_per_train }

const engine_width = 8
const wagon_width = 9
pub const train_width = engine_width + wagons_per_train * wagon_width

// The columns of the three rows below the train.
const terms_column = 10
const blend_column = 19
const gauge_column = 30
const advice_column = 57

// A gauge has this many cells on each side of the contract's limit, and each is 0.2%.
const gauge_reach = 12
const tenths_per_cell = 2

// Takes eight rows, from `row` down. They're as wide as the screen, apart from the heading.
pub fn draw(
  edit frame: Frame,
  row: Int,
  heading_width: Size,
  shift: Shift,
  lab: Lab,
  contract: Contract,
) {
  loads = shift.yard.train
  title = "Train {shift.departures.size + 1} of {shift.timetable.size} · {contract.title}"
  paint.heading(edit frame, 0, row, heading_width, title)
  draw_train(edit frame, 0, row + 1, loads, lab)
  for at, load in loads {
    paint.stacked_grades(edit frame, wagon_column(at) - 1, row + 3, load, lab, contract)
  }

  draw_terms(edit frame, row + 5, contract)
  if loads.is_empty() {
    return frame.put(blend_column, row + 5, "The train is empty.", faint)
  }

  draw_forecast(edit frame, row + 5, loads, lab, contract)
  draw_advice(edit frame, row + 5, shift, lab, contract)
}

fn wagon_column(wagon: Size) -> Int { engine_width + 1 + wagon * wagon_width }

// Takes two rows.
pub fn draw_train(edit frame: Frame, column: Int, row: Int, loads: [Load], lab: Lab) {
  frame.put(column, row, " ▄█▄▄██▌", Style { color: :blue })
  frame.put(column, row + 1, "◢O▀OO▀O▘", Style { color: :blue })
  for wagon in 0..wagons_per_train {
    left = column + wagon_column(wagon)
    frame.put(left - 1, row + 1, "╴▀o▀▀▀▀o▀", faint)
    if loads.get(wagon) is some(load) {
      paint.load_tag(edit frame, left, row, load, lab)
    } else {
      frame.put(left, row, "▌      ▐", faint)
    }
  }
}

fn draw_terms(edit frame: Frame, row: Int, contract: Contract) {
  for at, (name, terms) in [
    ("Iron", "≥ {words.grade(contract.min_iron)}"),
    ("Impurity", "≤ {words.grade(contract.max_impurity)}"),
    ("Pays", "{words.dollars(contract.price)}/t"),
  ] {
    frame.put(0, row + at, name, plain)
    frame.put(terms_column, row + at, terms, strong)
  }
}

fn draw_forecast(edit frame: Frame, row: Int, loads: [Load], lab: Lab, contract: Contract) {
  range = blend_range(lab, loads) else panic("the train has a load")
  frame.put(blend_column, row, words.span(range.iron), paint.iron_style(range.iron, contract))
  draw_gauge(edit frame, row, range.iron, contract.min_iron, toward_good: 1)

  impurity_style = paint.impurity_style(range.impurity, contract)
  frame.put(blend_column, row + 1, words.span(range.impurity), impurity_style)
  draw_gauge(edit frame, row + 1, range.impurity, contract.max_impurity, toward_good: -1)

  (least, most) = pay_range(lab, contract, loads)
  pay = words.dollar_span(least, most)
  frame.put(blend_column, row + 2, "{pay} for {contents(loads).tons} t as it stands", plain)
}

// Both gauges have the contract's limit in the middle, and better ore to the right of it.
// `toward_good` is 1 if a higher grade is better, and -1 if a lower one is.
fn draw_gauge(edit frame: Frame, row: Int, range: Span, limit: Grade, toward_good: Int) {
  ends = [range.low, range.high].map(grade => gauge_cell((grade - limit) * toward_good))
  (first, last) = (min(ends[0], ends[1]), max(ends[0], ends[1]))
  middle = gauge_column + gauge_reach
  frame.put(gauge_column, row, "·".repeat(gauge_reach) + "│" + "·".repeat(gauge_reach), faint)
  for cell in max(first, -gauge_reach)..=min(last, gauge_reach - 1) {
    if cell < 0 {
      frame.put(middle + cell, row, "■", paint.bad)
    } else {
      frame.put(middle + cell + 1, row, "■", paint.good)
    }
  }

  if first < -gauge_reach { frame.put(gauge_column, row, "◀", paint.bad) }
  if last >= gauge_reach { frame.put(middle + gauge_reach, row, "▶", paint.good) }
}

// Cell 0 is the first that meets the contract.
fn gauge_cell(margin: Int) -> Int { margin.floor_div(tenths_per_cell) }

fn draw_advice(edit frame: Frame, row: Int, shift: Shift, lab: Lab, contract: Contract) {
  advice = Advice.of(lab, contract, shift.yard.train, shift.fillable_wagons()) else return
  frame.put(advice_column, row, words.need("≥", advice.iron), plain)
  frame.put(advice_column, row + 1, words.need("≤", advice.impurity), plain)
}
