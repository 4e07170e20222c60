// Three ways to play, which know only what the screen shows. They keep the game worth playing: each
// step up in skill has to earn clearly more.
import ./forecast { blend_range }
import ./ore { Load, Quality, contents }
import ./pit { Ground }
import ./rank { Rank }
import ./shift { Move, Shift }
import ./yard { Pile }

pub type Player =
  | careless  // fills each train with whatever comes first
  | picky     // dumps what would spoil the blend, but never uses a stockpile
  | planner   // keeps those loads on sorted stockpiles, and tops each train up from them

pub fn Player.play_shift(self, seed: Int, ground: Ground = :ordinary) -> Shift {
  var shift = Shift.from_seed(seed, ground)
  while not shift.is_over() { shift.play(@choose(shift)) }
  shift
}

// The moves that the player makes in that shift.
pub fn Player.moves(self, seed: Int, ground: Ground = :ordinary) -> List<Move> {
  var shift = Shift.from_seed(seed, ground), moves = List<Move>()
  while not shift.is_over() {
    move = @choose(shift)
    shift.play(move)
    moves.push(move)
  }

  moves
}

pub fn Player.choose(self, shift: Shift) -> Move {
  if shift.trucks_until_due() == 0 {
    return if self is :planner { top_up(shift) } else { :send_train }
  }

  load = shift.line()[0]
  if shift.yard.has_room(:train) and (self is :careless or suits_train(shift, load)) {
    return :tip(:train)
  }

  if self is :planner and pile_for(load) is some(pile) and shift.yard.has_room(:pile(pile)) {
    return :tip(:pile(pile))
  }

  :tip(:dump)
}

fn likely_quality(shift: Shift, loads: [Load]) -> Quality {
  range = blend_range(shift.lab(), loads) else panic("there are no loads")
  range.middle()
}

fn likely_pay(shift: Shift, loads: [Load]) -> Int {
  if loads.is_empty() { return 0 }
  contents(loads).tons * shift.timetable[shift.departures.size].rate(likely_quality(shift, loads))
}

// A load suits the train if the blend would miss by no more than later trucks could put right.
fn suits_train(shift: Shift, load: Load) -> Bool {
  contract = shift.timetable[shift.departures.size]
  mixed = likely_quality(shift, shift.yard.train + [load])
  slack = min(shift.trucks_until_due() - 1, 7 - shift.yard.train.size)
  mixed.iron >= contract.min_iron - 2 * slack and mixed.impurity <= contract.max_impurity + slack
}

// Pile 1 is for good ore, pile 2 for dirty ore and pile 3 for lean ore.
fn pile_for(load: Load) -> Pile? {
  quality = load.estimate.middle()
  if quality.iron < 570 { return none }
  if quality.impurity > 60 { 1 } else if quality.iron >= 620 { 0 } else { 2 }
}

// Tries every number of layers from each pile, and begins on the best.
fn top_up(shift: Shift) -> Move {
  piles = shift.yard.piles
  var best = Move.send_train, best_value = likely_pay(shift, shift.yard.train)
  for a in 0..=piles[0].size {
    for b in 0..=piles[1].size {
      for c in 0..=piles[2].size {
        extra = piles[0].last_items(a) + piles[1].last_items(b) + piles[2].last_items(c)
        if shift.yard.train.size + extra.size > 8 { continue }
        value = likely_pay(shift, shift.yard.train + extra) - 3 * contents(extra).tons
        if value > best_value {
          best = :reclaim(if a > 0 { 0 } else if b > 0 { 1 } else { 2 }, :train)
          best_value = value
        }
      }
    }
  }

  best
}

fn Player.usual_earnings(self, ground: Ground = :ordinary) -> Int {
  List.filled_by(41, seed => @play_shift(seed, ground).earnings()).sorted()[20]
}

test "sorting the trucks pays, and using the stockpiles pays much more" {
  expect Player.picky.usual_earnings() > Player.careless.usual_earnings() + 30_000
  expect Player.planner.usual_earnings() > Player.picky.usual_earnings() + 100_000
}

test "using the stockpiles pays in mixed ground too" {
  without_piles = max(Player.careless.usual_earnings(:mixed), Player.picky.usual_earnings(:mixed))
  expect Player.planner.usual_earnings(:mixed) > without_piles + 100_000
}

test "the ranks are spread over the ways to play, and the top one can be reached" {
  expect Rank.earned_by(Player.careless.usual_earnings()) == :greenhorn
  expect Rank.earned_by(Player.picky.usual_earnings()) == :spotter
  expect Rank.earned_by(Player.planner.usual_earnings()) == :controller
  best = List.filled_by(100, seed => Player.planner.play_shift(seed).earnings()).max()
    else panic("none were played")
  expect Rank.earned_by(best) == :blend_master
}
