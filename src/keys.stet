// The key for each move, and for each try.
import extra/tui { Key }
import ./shift { Move }
import ./trial { Source }
import ./yard { pile_count }

const truck_to_train: Char = 't'

pub data PileKeys { tip: Char, to_train: Char, to_dump: Char }

// Each pile's keys are one column of the keyboard.
pub const pile_keys: [PileKeys; pile_count] = [
  PileKeys { tip: '1', to_train: 'a', to_dump: 'z' },
  PileKeys { tip: '2', to_train: 's', to_dump: 'x' },
  PileKeys { tip: '3', to_train: 'd', to_dump: 'c' },
]

pub fn move_keys() -> List<(Key, Move)> {
  var all: List<(Key, Move)> = [
    (:char(truck_to_train), :tip(:train)),
    (:char('w'), :tip(:dump)),
    (:enter, :send_train),
  ]
  for pile, keys in pile_keys {
    all.push((:char(keys.tip), :tip(:pile(pile))))
    all.push((:char(keys.to_train), :reclaim(pile, :train)))
    all.push((:char(keys.to_dump), :reclaim(pile, :dump)))
  }

  all
}

// Each is the capital of the key that would load the train from there.
pub const try_keys = [try_key(truck_to_train, :truck)]
  + List.filled_by(pile_count, pile => try_key(pile_keys[pile].to_train, :pile(pile)))

fn try_key(letter: Char, source: Source) -> (Key, Source) { (:char(letter.upper_ascii()), source) }
