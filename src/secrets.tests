// Nothing on the screen gives a result away early. Each test plays a twin of its shift, with other
// secrets, and the two have to look the same.
import ./games { Game, Run }
import ./model { Model, random_moves }
import ./ore { Load }
import ./pit { Ground }
import ./players { Player }
import ./shift { Shift }

// A load that has been shipped is no secret, since its train's pay rightly depends on it.
fn is_secret(model: Model, load: Load) -> Bool {
  not model.has_result(load) and model.place_of(load) is not :gone
}

// The same moves in the same shift, but each secret is as bad, or as good, as its estimate allows.
fn twin_of(run: Run, is_best: Bool = false) -> Game {
  dug = run.model.dug.map(real => {
    if not is_secret(run.model, real) { return real }
    truth = if is_best { real.estimate.best() } else { real.estimate.worst() }
    Load(real.number, real.tons, real.estimate, truth)
  })

  Run(Shift(dug, run.game.app.shift.timetable), run.moves).game
}

type TruckCount = Int where 0 <= it <= 72

test "no figure or color gives away a result that isn't due" (
  seed: Int,
  ground: Ground,
  player: Player,
  trucks: TruckCount,
) {
  var run = Run(Shift.from_seed(seed, ground))
  for move in player.moves(seed, ground) {
    if run.model.tipped() == trucks { break }
    _ = run.play(move)
  }

  expect run.game.render().runs() == twin_of(run).render().runs()
}

test "no figure or color gives away a load that wasn't rushed" (
  seed: Int,
  ground: Ground,
  length: u8,
) {
  var run = Run(Shift.from_seed(seed, ground), random_moves(seed, []).first_items(length))
  expect run.game.look_after("") == twin_of(run).look_after("")
}

test "no try gives a secret away" (seed: Int, ground: Ground, length: u8, is_best: Bool) {
  var run = Run.part_way(seed, ground, length), twin = twin_of(run, is_best)
  for key in ["T", "A", "S", "D"] { expect run.game.look_after(key) == twin.look_after(key) }
}
