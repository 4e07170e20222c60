// Helpers that read figures back from the cells of a screen. Nothing here uses the game's own words
// or colors, so a slip in those can't hide.
import extra/tui { Color, Frame, Style }
import ./model { Model, Terms, Weight, weigh }
import ./ore { Load }

data Cell { char: Char = ' ', style: Style = Style {} }

pub type Screen { rows: List<List<Cell>> }

// Each of the game's characters is one cell wide.
pub fn Screen.new(frame: Frame) -> Screen {
  var rows = List<List<Cell>>()
  for runs in frame.runs() {
    var cells = List<Cell>()
    for run in runs {
      for char in run.text.chars { cells.push(Cell { char, style: run.style }) }
    }

    cells.grow_to(frame.columns, Cell {})
    rows.push(cells)
  }

  Screen { rows }
}

fn Screen.cells(self, column: Int, row: Int, width: Int) -> [Cell] {
  @rows[row][column..column + width]
}

pub fn Screen.style(self, column: Int, row: Int) -> Style { @rows[row][column].style }

// The words in these cells, with one space between them.
pub fn Screen.text(self, column: Int, row: Int, width: Int) -> Text {
  var text = ""
  for cell in @cells(column, row, width) { text.push_char(cell.char) }
  text.words().list().join(" ")
}

pub fn Screen.line(self, row: Int) -> Text { @text(0, row, 80) }

// The control room's status line.
pub fn Screen.status(self) -> Text { @line(22) }

// The advice beside the gauges, for iron and then for impurity.
pub fn Screen.advice(self) -> (Text, Text) { (@text(55, 11, 25), @text(55, 12, 25)) }

// The color of the first thing that's written in these cells.
pub fn Screen.color(self, column: Int, row: Int, width: Int) -> Color {
  first = @cells(column, row, width).first_where(cell => cell.char != ' ') else return :usual
  first.style.color
}

// The least and the most that a grade can be, in tenths of a percent.
pub data Range { low: Int, high: Int }

pub fn exactly(tenths: Int) -> Range { Range { low: tenths, high: tenths } }

pub fn Screen.range(self, column: Int, row: Int, width: Int) -> Range? {
  read_range(@text(column, row, width))
}

// Reads "61.3", "58–63" or "58.2–63.0".
pub fn read_range(text: Str) -> Range? {
  (low, high) = text.cut_text("–")
  Range { low: try read_tenths(low), high: try read_tenths(high else low) }
}

fn read_tenths(text: Str) -> Int? {
  (whole, fraction) = text.cut('.')
  tenth = fraction else "0"
  if tenth.size != 1 { return none }
  10 * (try whole.to_int()) + (try tenth.to_int())
}

pub fn percent(tenths: Int) -> Text { (F64(tenths) / 10.0).to_fixed(1) }

pub fn money(dollars: Int) -> Text { "${dollars.with_commas()}".replace("$-", "-$") }

pub data Grades { iron: Range, impurity: Range }

// All that the player may be told of a load's quality by now.
pub fn known(model: Model, load: Load) -> Grades {
  if model.has_result(load) {
    return Grades { iron: exactly(load.truth.iron), impurity: exactly(load.truth.impurity) }
  }

  Grades {
    iron: Range { low: load.estimate.iron.low, high: load.estimate.iron.high },
    impurity: Range { low: load.estimate.impurity.low, high: load.estimate.impurity.high },
  }
}

// What some loads would weigh at the worst and at the best that's known of them.
pub fn extremes(model: Model, loads: [Load]) -> (Weight, Weight) {
  var worst = Weight { tons: weigh(loads).tons }, best = Weight { tons: weigh(loads).tons }
  for load in loads {
    grades = known(model, load)
    worst.iron += load.tons * grades.iron.low
    worst.impurity += load.tons * grades.impurity.high
    best.iron += load.tons * grades.iron.high
    best.impurity += load.tons * grades.impurity.low
  }

  (worst, best)
}

// As the help says, green meets the contract, yellow might, and red doesn't.
table verdict(at_worst: Bool, at_best: Bool) -> Color {
  true  | _     => :green
  false | true  => :yellow
  false | false => :red
}

// The first cell of a figure, and the room that it has.
pub data Field { column: Int, row: Int, width: Int }

pub fn Screen.expect_grades(self, iron: Field, impurity: Field, grades: Grades, terms: Terms) {
  expect @range(iron.column, iron.row, iron.width) == grades.iron
  expect @color(iron.column, iron.row, iron.width)
    == verdict(grades.iron.low >= terms.min_iron, grades.iron.high >= terms.min_iron)
  expect @range(impurity.column, impurity.row, impurity.width) == grades.impurity
  expect @color(impurity.column, impurity.row, impurity.width) == verdict(
    grades.impurity.high <= terms.max_impurity,
    grades.impurity.low <= terms.max_impurity,
  )
}

const ore_colors: [u8; 5] = [248, 187, 180, 209, 167]

// A tag has the load's number and weight, on a color that depends only on what's known of its iron.
pub fn Screen.expect_tag(self, column: Int, row: Int, load: Load, model: Model) {
  expect @text(column, row, 8) == "#{load.number} {load.tons}t"

  iron = known(model, load).iron
  richness = [560, 600, 630, 650].count(step => iron.low + iron.high >= 2 * step)
  expect @style(column, row).background == :numbered(ore_colors[richness])
}

// The engine begins at this column, and has eight wagons behind it.
pub fn Screen.expect_wagons(self, column: Int, loads: [Load], model: Model) {
  for wagon in 0..8 {
    left = column + 9 + 9 * wagon
    if left < 0 { continue }
    if loads.get(wagon) is some(load) {
      @expect_tag(left, 7, load, model)
    } else {
      expect @text(left, 7, 8) == "▌ ▐"
    }
  }
}

pub fn Screen.expect_title_bar(self, model: Model) {
  expect @line(0) == "WHERE THIS TRUCK DUMPS Shift 7 Earned {money(model.earnings())}"
}
