// Trying a load on the train without putting it there. A try knows only what the lab has said.
import ./lab { Lab }
import ./ore { Estimate }
import ./shift { Move, Shift, loader_fee }
import ./yard { Pile }

// Where the train's next load could come from.
pub type Source = truck | pile(Pile)

pub fn Source.move(self) -> Move {
  match self {
    :truck => :tip(:train)
    :pile(pile) => :reclaim(pile, :train)
  }
}

// The train's blend with the load of this number, and the dollars that it would gain, after any
// loader's fee. The ranges are single figures once every result is in.
pub data Trial { number: Size, blend: Estimate, least_gain: Int, most_gain: Int }

// Fails with the reason that the move would be refused for.
pub fn Trial.of(shift: Shift, source: Source) -> Trial {
  if shift.refusal(source.move()) is some(reason) { fail reason }
  contract = shift.contract() else panic("the shift isn't over")
  load = match source {
    :truck => shift.line()[0]
    :pile(pile) => shift.yard.piles[pile].last() else panic("the pile has a layer")
  }

  fee = if source is :truck { 0 } else { loader_fee * load.tons }
  lab = Lab.of(shift)
  blend = lab.forecast(shift.yard.train + [load]) else panic("the train would have a load")
  (least, most) = lab.gain_range(contract, shift.yard.train, load)
  Trial { number: load.number, blend, least_gain: least - fee, most_gain: most - fee }
}
