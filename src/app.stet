// The state of the interface. This module knows nothing about the screen or the keys.
import random
import ./ore { Load }
import ./pit

pub data App { seed: Int, line: List<Load> }

pub fn App.new(seed: Int) -> App {
  var rng = random.new(seed)
  App { seed, line: pit.dig(edit rng, 4) }
}

// Short enough to tell to a friend.
pub fn random_seed() -> Int { 1 + Random.below(99_999) }
