// The main screen: the trucks and the lab at the top, then the train, and then the stockpiles.
import extra/tui { Frame, Style }
import ./app { App }
import ./contract { Contract }
import ./keys { pile_keys }
import ./lab { Lab }
import ./ore { Load, contents }
import ./paint { faint, plain, strong }
import ./shift { Shift, rush_fee, trucks_in_view }
import ./train_panel
import ./trial { Trial }
import ./words
import ./yard { Pile, Yard, layers_per_pile, pile_count }

const results_shown = 4

const trucks_row = 1
const train_row = 6
const piles_row = 14
const tally_row = 21
const status_row = 22
const keys_row = 23

// The lab has the top right corner, down to the row of the train's heading. The headings to its
// left stop one cell short of it.
const lab_column = 58
const lab_width = paint.columns - lab_column
const width_beside_lab = lab_column - 1

const pile_width = 20
const answer_width = 40

pub fn draw(edit frame: Frame, app: App) {
  contract = app.shift.contract() else panic("the control room closes when the shift is over")
  lab = app.shift.lab()
  draw_trucks(edit frame, app.shift, lab, contract)
  draw_results(edit frame, app.shift, lab, contract)
  draw_rushes_left(edit frame, app.shift)
  train_panel.draw(edit frame, train_row, width_beside_lab, app.shift, lab, contract)
  for pile in 0..pile_count { draw_pile(edit frame, pile, app.shift.yard, lab, contract) }
  draw_timetable(edit frame, app.shift)
  frame.put(0, tally_row, tally(app.shift.yard), faint)
  if app.screen is :rush_question(digits) {
    draw_question(edit frame, digits, app.shift)
    draw_question_keys(edit frame, digits, app.shift)
  } else {
    draw_status(edit frame, app, contract)
    draw_keys(edit frame)
  }
}

fn draw_trucks(edit frame: Frame, shift: Shift, lab: Lab, contract: Contract) {
  remaining = shift.trucks_until_due()
  title = if remaining == 0 {
    "waiting for the train to leave"
  } else {
    "{remaining} more before the train leaves"
  }

  paint.heading(edit frame, 0, trucks_row, width_beside_lab, "Trucks · {title}")
  if shift.line().is_empty() {
    return frame.put(2, trucks_row + 2, "That was the last truck.", faint)
  }

  if remaining > 0 { frame.put(0, trucks_row + 1, "next ▶", strong) }
  frame.put(0, trucks_row + 3, "iron", faint)
  frame.put(0, trucks_row + 4, "impurity", faint)
  for place, load in shift.line().first_items(trucks_in_view) {
    column = 8 + 12 * place

    // The trucks that will miss this train are faint.
    body = if place < remaining { Style { color: :yellow } } else { faint }
    frame.put(column, trucks_row + 1, "▗█", body)
    frame.put(column, trucks_row + 2, "▝O▀▀▀▀▀OO▘", body)
    paint.load_tag(edit frame, column + 2, trucks_row + 1, load, lab)
    paint.stacked_grades(edit frame, column + 1, trucks_row + 3, load, lab, contract)
  }
}

// The newest result is at the top, with where its load has got to by now.
fn draw_results(edit frame: Frame, shift: Shift, lab: Lab, contract: Contract) {
  paint.heading(edit frame, lab_column, trucks_row, lab_width, "Lab results")
  results = lab.results(shift.dug)
  if results.is_empty() {
    frame.put(lab_column + 1, trucks_row + 1, "None yet.", faint)
  }

  for age, load in results.last_items(results_shown).reversed() {
    row = trucks_row + 1 + age
    style = if age == 0 { strong } else { faint }
    frame.put(lab_column, row, "#{load.number}", style)
    paint.grades(edit frame, lab_column + 4, row, load, lab, contract)
    frame.put(lab_column + 15, row, whereabouts(shift.yard, load), style)
  }
}

// This line closes the lab's list.
fn draw_rushes_left(edit frame: Frame, shift: Shift) {
  left = shift.rushes_left().with_noun("rush", "rushes")
  paint.heading(edit frame, lab_column, train_row, lab_width, "{left} left", plain)
}

fn whereabouts(yard: Yard, load: Load) -> Text {
  if load.number > yard.received.size { return "in line" }
  if yard.piles.find_where(layers => layers.has(load)) is some(pile) { return "pile {pile + 1}" }
  if yard.train.has(load) { "train" } else if yard.dump.has(load) { "dump" } else { "shipped" }
}

fn draw_pile(edit frame: Frame, pile: Pile, yard: Yard, lab: Lab, contract: Contract) {
  column = pile * pile_width
  ground = piles_row + layers_per_pile
  paint.heading(edit frame, column, piles_row, pile_width - 1, "Pile {pile + 1}")
  for height in yard.piles[pile].size..layers_per_pile {
    frame.put(column, ground - height, "········", faint)
  }

  for height, load in yard.piles[pile] {
    paint.load_tag(edit frame, column, ground - height, load, lab)
    paint.grades(edit frame, column + 9, ground - height, load, lab, contract)
  }

  hints = pile_keys[pile]
  paint.key_hints(edit frame, column, ground + 1, [
    ("{hints.to_train}", "train"),
    ("{hints.to_dump}", "dump"),
  ])
}

fn draw_timetable(edit frame: Frame, shift: Shift) {
  column = pile_count * pile_width
  paint.heading(edit frame, column, piles_row, paint.columns - column, "Later trains")
  first = shift.departures.size + 1
  if first == shift.timetable.size {
    frame.put(column + 1, piles_row + 1, "This is the last.", faint)
  }

  for at, contract in shift.timetable[first..] {
    terms = "≥{words.grade(contract.min_iron)} ≤{words.grade(contract.max_impurity)}"
    price = words.dollars(contract.price).pad_start(4)
    frame.put(
      column + 1,
      piles_row + 1 + at,
      "{first + at + 1} {terms} {price}/t",
      if at == 0 { plain } else { faint },
    )
  }
}

fn draw_status(edit frame: Frame, app: App, contract: Contract) {
  if app.notice is :refused(reason) {
    frame.put(0, status_row, words.refusal(reason), Style { ..paint.bad, bold: true })
  } else if app.notice is :tried(answer) {
    draw_trial(edit frame, answer, contract)
  } else if app.shift.trucks_until_due() == 0 {
    frame.put(0, status_row, due_prompt(app.shift.yard), Style { ..paint.doubtful, bold: true })
  } else if app.notice is :moved(load) {
    frame.put(0, status_row, "#{load.number} → {whereabouts(app.shift.yard, load)}", plain)
  } else if app.notice is :rushed(load) {
    frame.put(0, status_row, "#{load.number} was rushed, for {words.dollars(rush_fee)}.", plain)
  }
}

fn draw_keys(edit frame: Frame) {
  paint.key_hints(edit frame, 0, keys_row, [
    ("t", "train"),
    ("1 2 3", "stockpile"),
    ("w", "dump"),
    ("Enter", "send train"),
    ("r", "rush"),
    ("?", "help"),
    ("q", "quit"),
  ])
}

fn draw_trial(edit frame: Frame, answer: Trial, contract: Contract) {
  (iron, impurity) = (answer.blend.iron, answer.blend.impurity)
  var column = 0
  for (text, style) in [
    ("With #{answer.number}: iron ", plain),
    (words.span(iron), paint.iron_style(iron, contract)),
    (", impurity ", plain),
    (words.span(impurity), paint.impurity_style(impurity, contract)),
    (". {words.gain(answer.least_gain, answer.most_gain)}", plain),
  ] {
    frame.put(column, status_row, text, style)
    column += text.char_count()
  }
}

// A number that's too long for its row scrolls, so that Backspace can be seen to work.
fn draw_question(edit frame: Frame, digits: Str, shift: Shift) {
  answer = if digits.size > answer_width {
    "…{digits.last_bytes(answer_width - 1)}"
  } else {
    "{digits}"
  }

  frame.put(0, status_row, "Rush which load? {answer}_", strong)
  terms_column = pile_count * pile_width + 1
  if shift.rushes_left() == 0 {
    frame.put(terms_column, status_row, "No rushes are left.", Style { ..paint.bad, bold: true })
  } else {
    frame.put(terms_column, status_row, "It costs {words.dollars(rush_fee)}.", plain)
  }
}

fn draw_question_keys(edit frame: Frame, digits: Str, shift: Shift) {
  if shift.rushes_left() == 0 {
    return paint.key_hints(edit frame, 0, keys_row, [("Esc", "cancel"), ("q", "quit")])
  }

  means_next_truck = digits.is_empty() and not shift.line().is_empty()
  paint.key_hints(edit frame, 0, keys_row, [
    ("0–9", "its number"),
    ("Enter", if means_next_truck { "the next truck" } else { "rush it" }),
    ("Backspace", "correct"),
    ("Esc", "cancel"),
    ("q", "quit"),
  ])
}

fn due_prompt(yard: Yard) -> Str {
  if yard.has_room(:train) and not yard.stockpiled().is_empty() {
    return "The train is due. Top it up from the piles if you like, then press Enter."
  }

  "The train is due. Press Enter to send it."
}

// Tons are weighed as each truck arrives, so this gives nothing away.
fn tally(yard: Yard) -> Text {
  places = "train {tons(yard.train)} + piles {tons(yard.stockpiled())} + dump {tons(yard.dump)}"
  "Tons tipped {tons(yard.received)} = {places} + shipped {tons(yard.shipped)}"
}

fn tons(loads: [Load]) -> Text { contents(loads).tons.with_commas() }
