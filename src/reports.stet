// The receipt for a train that has left, and the report at the end of the shift.
import extra/tui { Frame, Style }
import ./ore { Load, Span, blend, contents }
import ./paint { faint, plain, strong }
import ./rank { Rank }
import ./shift { Departure, Shift }
import ./train_panel
import ./words

// The train has rolled this many columns to the left.
pub fn draw_receipt(edit frame: Frame, shift: Shift, rolled: Size) {
  departure = shift.departures.last() else panic("a train has left")
  paint.heading(edit frame, 0, 6, paint.columns, "Train {shift.departures.size} is away")
  train_panel.draw_train(edit frame, -rolled, 7, departure.wagons, shift.lab())
  frame.put(0, 9, "╤═".repeat(paint.columns / 2), faint)
  draw_settlement(edit frame, 18, 11, departure)
  paint.key_hints(edit frame, 0, paint.rows - 1, [("Enter", "carry on")])
}

fn draw_settlement(edit frame: Frame, column: Int, row: Int, departure: Departure) {
  contract = departure.contract
  mixed = blend(departure.wagons)
    else return frame.put(column, row, "It left empty, and pays nothing.", paint.bad)

  frame.put(column, row, "           True contents   {contract.title} contract", faint)
  frame.put(column, row + 1, "Iron                       ≥ {words.grade(contract.min_iron)}", plain)
  frame.put(
    column,
    row + 2,
    "Impurity                   ≤ {words.grade(contract.max_impurity)}",
    plain,
  )
  draw_blend(edit frame, (column + 11, row + 1), (column + 11, row + 2), departure)

  rate = contract.rate(mixed)
  if rate == contract.price {
    frame.put(column, row + 4, "On spec, so it earns the full price.", paint.good)
  } else {
    frame.put(
      column,
      row + 4,
      "Off spec, so it loses {words.dollars(contract.price - rate)} a ton.",
      paint.bad,
    )
  }

  sum =
    "{contents(departure.wagons).tons} t × {words.dollars(rate)} = {words.dollars(departure.pay())}"
  frame.put(column, row + 6, sum, strong)
}

// Puts the train's true iron and impurity at these two cells, unless it left empty.
fn draw_blend(
  edit frame: Frame,
  iron_at: (Int, Int),
  impurity_at: (Int, Int),
  departure: Departure,
) {
  mixed = blend(departure.wagons) else return
  iron_style = paint.iron_style(Span.exactly(mixed.iron), departure.contract)
  impurity_style = paint.impurity_style(Span.exactly(mixed.impurity), departure.contract)
  frame.put(iron_at.0, iron_at.1, words.grade(mixed.iron).pad_start(4), iron_style)
  frame.put(impurity_at.0, impurity_at.1, words.grade(mixed.impurity).pad_start(4), impurity_style)
}

pub fn draw_shift_report(edit frame: Frame, shift: Shift) {
  draw_takings(edit frame, 1, shift)
  draw_accounts(edit frame, 13, shift)
  draw_rank(edit frame, 20, shift.earnings())
  paint.key_hints(edit frame, 0, paint.rows - 1, [
    ("n", "new shift"),
    ("r", "replay this one"),
    ("q", "quit"),
  ])
}

const takings_widths = [7, 15, 18, 16]

fn draw_takings(edit frame: Frame, row: Int, shift: Shift) {
  paint.heading(edit frame, 0, row, paint.columns, "The shift is over")
  frame.put(
    2,
    row + 1,
    table_row("Train", ["Tons", "Iron (need)", "Impurity (max)", "Paid"], takings_widths),
    faint,
  )
  for at, departure in shift.departures {
    line = row + 2 + at
    contract = departure.contract
    cells = [
      "{contents(departure.wagons).tons}",
      "({words.grade(contract.min_iron)})",
      "({words.grade(contract.max_impurity)})",
      words.dollars(departure.pay()),
    ]

    frame.put(2, line, table_row("{at + 1} {contract.title}", cells, takings_widths), plain)
    draw_blend(edit frame, (31, line), (50, line), departure)
  }

  below = row + 2 + shift.departures.size
  frame.put(2, below, sum_row("Loader's bill", -shift.loader_bill), plain)
  frame.put(2, below + 1, sum_row("Lab's bill", -shift.lab_bill()), plain)
  frame.put(2, below + 2, sum_row("Earned", shift.earnings()), strong)
}

fn sum_row(name: Str, dollars: Int) -> Text {
  table_row(name, [words.dollars(dollars)], [takings_widths.sum()])
}

const accounts_widths = [7, 15, 18]

// The last row is weighed from what was dug, and isn't the sum of the rows above it.
fn draw_accounts(edit frame: Frame, row: Int, shift: Shift) {
  paint.heading(edit frame, 0, row, paint.columns, "Where it all went")
  frame.put(2, row + 1, table_row("", ["Tons", "Iron, kg", "Impurity, kg"], accounts_widths), faint)
  frame.put(2, row + 2, account("Shipped", shift.yard.shipped), plain)
  frame.put(2, row + 3, account("Left on the piles", shift.yard.stockpiled()), plain)
  frame.put(2, row + 4, account("Dumped", shift.yard.dump), plain)
  frame.put(2, row + 5, account("Dug", shift.dug), strong)
}

fn account(place: Str, loads: [Load]) -> Text {
  total = contents(loads)
  cells = [total.tons, total.iron_kg, total.impurity_kg].map(amount => amount.with_commas())
  table_row(place, cells, accounts_widths)
}

fn draw_rank(edit frame: Frame, row: Int, earnings: Int) {
  rank = Rank.earned_by(earnings)
  stars = Rank.all.map(other => if Int(other) <= Int(rank) { "★" } else { "☆" }).join("")
  frame.put(2, row, "{stars}  {rank.title}", Style { color: :yellow, bold: true })
  if rank.next() is some(next) {
    frame.put(2, row + 1, "Earn {words.dollars(next.min_earnings)} to make {next.title}.", faint)
  }
}

// A name, and then each cell at the right of its width.
fn table_row(name: Str, cells: [Text], widths: [Int]) -> Text {
  var line = name.pad_end(18)
  for at, cell in cells { line.add(cell.pad_start(widths[at])) }
  line
}
