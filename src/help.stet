// The rules, which are shown before the first shift and whenever the player asks.
import extra/tui { Frame }
import ./app { App, Page, next_page }
import ./contract { off_spec_penalty, penalty_per_tenth }
import ./lab
import ./ore { Span, least_tons, most_tons, pit_limits }
import ./paint
import ./pit { edge_estimate }
import ./shift { loader_fee, rush_fee, rushes_per_shift, trucks_in_view, trucks_per_train }
import ./words
import ./yard { layers_per_pile, wagons_per_train }

pub fn draw(edit frame: Frame, page: Page, app: App) {
  match page {
    :basics => draw_basics(edit frame)
    :extras => draw_extras(edit frame)
    :advice => draw_advice(edit frame)
  }

  var hints: List<(Str, Str)> = [
    ("Enter", "go to the control room"),
    ("Space", if next_page(page) is :basics { "first page" } else { "more rules" }),
  ]
  if not app.shift.has_begun() {
    hints.push(("m", if app.ground is :mixed { "ordinary ground" } else { "mixed ground" }))
  }

  hints.push(("q", "quit"))
  paint.key_hints(edit frame, 0, paint.rows - 1, hints)
}

fn draw_basics(edit frame: Frame) {
  rules = """
    You run the control room of an iron mine. Send each truck to the train, a
    stockpile or the waste dump, and earn all you can before the shift ends.

    A train has {wagons_per_train} wagons, and is due to leave every {trucks_per_train} trucks. It pays full price
    if its true blend has enough iron and little enough impurity. If not, it
    loses ${off_spec_penalty} a ton, and ${penalty_per_tenth} more for each 0.1% that it misses by.

    A truck shows only a range, such as 58–63% iron. The truth is always in that
    range, and the lab reports it {lab.delay} trucks later, unless you pay to rush it.

    A stockpile holds {layers_per_pile} layers and gives back the newest first, for ${loader_fee} a ton.
    Save rich ore for the fussy trains, and leave a wagon free to fix the blend.
    """
  draw_text(edit frame, 2, rules)
  draw_keys(edit frame, 15, [
    ("t", "tip the next truck into the train"),
    ("1 2 3", "tip it onto a stockpile"),
    ("w", "tip it on the waste dump"),
    ("a s d", "load the top layer of pile 1, 2 or 3 into the train"),
    ("z x c", "take that layer to the dump, to reach what's under it"),
    ("Enter", "send the train, once it's due"),
  ])

  frame.put(2, 22, "Green meets this train's contract,", paint.good)
  frame.put(37, 22, "yellow might,", paint.doubtful)
  frame.put(51, 22, "and red doesn't.", paint.bad)
}

fn draw_extras(edit frame: Frame) {
  rushing = """
    For ${rush_fee}, the lab gives you one load's exact figures at once. No truck
    moves meanwhile. You get {rushes_per_shift} rushes a shift, in either kind of ground.

    You can rush a load that has no result yet, if it's one of the {trucks_in_view} trucks in
    view, on the train or on a pile, even buried. A refusal costs nothing.
    """
  paint.heading(edit frame, 0, 2, paint.columns, "Rushing a sample")
  draw_text(edit frame, 3, rushing)
  draw_keys(edit frame, 8, [
    ("r", "in the control room, ask which load, so you can type its number"),
    ("Enter", "rush that load, or the next truck if you typed nothing"),
    ("Esc", "cancel"),
  ])

  (iron, impurity) = (words.span(edge_estimate.iron), words.span(edge_estimate.impurity))
  mixed_ground = """
    A mixed shift is dug along the edge of the ore. Every third truck shows
    {iron}% iron and {impurity}% impurity, and is equally likely to be anywhere in
    those ranges. All else is as in the ordinary shift with the same number.
    """
  paint.heading(edit frame, 0, 12, paint.columns, "Mixed ground")
  draw_text(edit frame, 13, mixed_ground)
  draw_keys(edit frame, 16, [
    ("m", "switch between ordinary and mixed, until your first tip or rush"),
  ])

  trying = """
    A try is free, and moves nothing. It gives the train's blend with that load,
    and what you'd gain or lose after any fee, as ranges until results are in.
    """
  paint.heading(edit frame, 0, 18, paint.columns, "Trying a load")
  draw_text(edit frame, 19, trying)
  draw_keys(edit frame, 21, [
    ("T A S D", "in the control room, try the move that t, a, s or d would make"),
  ])
}

fn draw_advice(edit frame: Frame) {
  (iron, impurity) = (from_to(pit_limits.iron), from_to(pit_limits.impurity))
  limits = """
    Beside the gauges, the advice says what the rest of the train needs. It
    counts the empty wagons that the trucks and the layers can still fill.

    In either ground, a load has {iron}% iron and {impurity}% impurity.
    The advice goes by those limits, and by nothing else about loads to come.
    """
  paint.heading(edit frame, 0, 2, paint.columns, "The advice")
  draw_text(edit frame, 3, limits)
  for at, (answer, meaning) in [
    (words.any_ore, "even with the worst ore, the train meets its limit"),
    (words.past_fixing, "even with the best ore, the train misses its limit"),
    ("{words.rest_needs} ≥ or ≤", "the least iron, or most impurity, that's enough"),
    (words.long_shot, "no grade within the pit's limits is enough"),
  ] {
    frame.put(4, 9 + at, answer, paint.strong)
    frame.put(28, 9 + at, meaning, paint.plain)
  }

  draw_text(edit frame, 13, "The first two are certain, whatever the loads aboard turn out to be.")

  grade = """
    It's enough whatever the loads to come weigh, from {least_tons} to {most_tons} tons each. It
    supposes that every wagon that's counted is filled, and that a load aboard
    with no result is in the middle of its range. Once every result aboard is
    in, filling those wagons with loads that meet the grade meets that limit.

    A load that misses the grade may still do, as a try will show.
    """
  paint.heading(edit frame, 0, 15, paint.columns, "The advised grade")
  draw_text(edit frame, 16, grade)
}

fn from_to(range: Span) -> Text { "{words.grade(range.low)} to {words.grade(range.high)}" }

fn draw_text(edit frame: Frame, row: Int, text: Str) {
  for at, line in text.lines() { frame.put(2, row + at, line, paint.plain) }
}

fn draw_keys(edit frame: Frame, row: Int, keys: [(Str, Str)]) {
  for at, (names, action) in keys {
    frame.put(4, row + at, names, paint.key)
    frame.put(12, row + at, action, paint.plain)
  }
}
