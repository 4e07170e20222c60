// Helpers that play the game by its keys, with no terminal. Nothing here uses the game's own list
// of keys, so a slip in that can't hide.
import random
import extra/term_ui as ui
import extra/tui { Frame }
import ./app { App }
import ./contract { Contract }
import ./model { Model, random_moves }
import ./pit { Ground }
import ./samples { load }
import ./screens { Screen }
import ./shift { Move, Shift }
import ./view

pub data Game { app: App, session: ui.Session }

// In the control room of the shift that `--seed` would dig.
pub fn seeded_game(seed: Int, ground: Ground = :ordinary) -> Game {
  Game { app: App(seed, ground), session: ui.Session.new((80, 24)) }
}

// In the control room of any shift. Its title calls it shift 7.
pub fn game_of(shift: Shift) -> Game {
  Game { app: App { seed: 7, shift }, session: ui.Session.new((80, 24)) }
}

// A made-up shift of two trains. Load n weighs 80 + n tons, and has 4.5 impurity. Its iron is
// 60.1 + n/2, up to 71.0.
pub fn sample_game() -> Game {
  dug = List.filled_by(24, at => load(at + 1, tons: 81 + at, iron: min(606 + 5 * at, 710)))
  game_of(Shift(dug, [Contract.standard, Contract.premium]))
}

// As in the real program, Alt and a key is read as Esc and then that key.
fn Game.type_in(edit self, typed: Str) { @session.send_keys(typed, uses_alt: false) }

pub fn Game.render(edit self) -> Frame {
  @session.render((edit provider) => with ui.View = edit provider { view.show(edit @app) })
}

// Returns the text on the screen after these keys.
pub fn Game.press(edit self, typed: Str) -> Text {
  @type_in(typed)
  @render().text()
}

// The same, but with each cell's style.
pub fn Game.look_after(edit self, typed: Str) -> Screen {
  @type_in(typed)
  Screen(@render())
}

// As README.md lists them.
pub fn keys_for(move: Move) -> Text {
  match move {
    :tip(:train) => "t"
    :tip(:pile(pile)) => ["1", "2", "3"][pile]
    :tip(:dump) => "w"
    :reclaim(pile, :train) => ["a", "s", "d"][pile]
    :reclaim(pile, :dump) => ["z", "x", "c"][pile]
    :send_train => "\r"
    :rush(number) => "r{number}\r"
  }
}

// A game and its model, which have both had these moves.
pub data Run { game: Game, model: Model, moves: List<Move> = [] }

pub fn Run.new(shift: Shift, moves: [Move] = []) -> Run {
  var run = Run { game: game_of(shift), model: Model(shift) }
  for move in moves { _ = run.play(move) }
  _ = run.game.render()
  run
}

// The first of a seed's random moves, which never finish its shift.
pub fn Run.part_way(seed: Int, ground: Ground, length: Int) -> Run {
  moves = random_moves(seed, [])
  Run(Shift.from_seed(seed, ground), moves[..length % moves.size])
}

// Types a move, which the game takes in when it's next drawn. If a train leaves, this closes its
// receipt, and returns it.
pub fn Run.play(edit self, move: Move) -> Screen? {
  @moves.push(move)
  @game.type_in(keys_for(move))
  has_left = @model.play(move) and move is :send_train
  if not has_left { return none }
  receipt = @game.look_after("")
  @game.type_in("\r")
  receipt
}

// Types these moves, and calls `check` with the control room at the start and after each one.
pub fn watch_control_room(shift: Shift, moves: [Move], check: fn(Screen, Model)) {
  var run = Run(shift)
  check(run.game.look_after(""), run.model)
  for move in moves {
    _ = run.play(move)
    screen = run.game.look_after("")
    if not run.model.is_over() { check(screen, run.model) }
  }
}

// The keys that play the sample game as far as its report.
pub const whole_sample = "wwttt1awwwwww\r\r2t3wwwwwwwww\r\r"

// The keys that play any seeded game as far as its report, with every train full.
pub const six_trains = "ttttttttwwww\r\r".repeat(6)

pub fn random_key(edit rng: random.Rng) -> Text {
  rng.choice(["t", "w", "1", "2", "3", "a", "s", "d", "z", "x", "c", "r", "?", "\r"])
    else panic("there are keys")
}
