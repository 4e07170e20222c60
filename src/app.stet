// The state of the interface. This module knows nothing about the screen or the keys.
import ./ore { Load }
import ./shift { Move, Refusal, Shift }

// What came of the last key.
pub type Notice = nothing | moved(Load) | refused(Refusal)

pub data App { seed: Int, shift: Shift, notice: Notice = :nothing }

pub fn App.new(seed: Int) -> App { App { seed, shift: Shift.from_seed(seed) } }

// Short enough to tell to a friend.
pub fn random_seed() -> Int { 1 + Random.below(99_999) }

pub fn App.play(edit self, move: Move) {
  before = @shift
  @shift.play(move) catch reason {
    @notice = :refused(reason)
    return
  }

  @notice = match move {
    :tip(_) => :moved(before.line()[0])
    :reclaim(pile, _) => :moved(before.yard.piles[pile].last() else panic("the pile had a layer"))
    :send_train => :nothing
  }
}
