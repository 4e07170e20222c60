// Where each load is, once its truck has tipped it. Only this module can move a load.
import ./ore { Load, iron_in, tons_in }

pub const pile_count = 3
pub const layers_per_pile = 5
pub const wagons_per_train = 8

pub type Wagons = Int where 0 <= it <= wagons_per_train
pub type Pile = Int where 0 <= it < pile_count

// Where a truck can tip its load.
pub type Destination = train | pile(Pile) | dump

// Where the loader can take a stockpile's top layer.
pub type Outlet = train | dump

pub type Yard {
  // Every load that has been tipped, in order. The others say where those loads are now.
  pub readonly received: List<Load> = [],
  pub readonly train: List<Load> = [],
  pub readonly piles: [List<Load>; pile_count] = [[], [], []],  // A pile's last load is its top.
  pub readonly dump: List<Load> = [],
  pub readonly shipped: List<Load> = [],
}
  // Each load that was tipped is in one place, just as it came, and there are no others.
  claim every load: Load { copies(@received, load) == copies(everywhere(self), load) }

  // So every ton of ore and of iron is accounted for.
  claim tons_in(@received) == tons_in(everywhere(self))
  claim iron_in(@received) == iron_everywhere(self)

  // Loads are numbered as they arrive, and no layer lies under an older one.
  claim every at, load in @received { load.number == at + 1 }
  claim every pile in @piles { is_oldest_first(pile) }
  claim every pile in @piles {
    every load in pile { load.number <= @received.size }
  }

  claim @train.size <= wagons_per_train
  claim every pile in @piles { pile.size <= layers_per_pile }

spec fn everywhere(yard: Yard) -> [Load] {
  yard.train + yard.piles[0] + yard.piles[1] + yard.piles[2] + yard.dump + yard.shipped
}

// This is `iron_in(everywhere(yard))`, which the prover handles better a place at a time.
spec fn iron_everywhere(yard: Yard) -> Int {
  in_piles = iron_in(yard.piles[0]) + iron_in(yard.piles[1]) + iron_in(yard.piles[2])
  iron_in(yard.train) + in_piles + iron_in(yard.dump) + iron_in(yard.shipped)
}

spec fn copies(loads: [Load], load: Load) -> Int { loads.count(other => other == load) }

spec fn is_oldest_first(layers: [Load]) -> Bool {
  every upper in 0..layers.size {
    every lower in 0..upper { layers[lower].number < layers[upper].number }
  }
}

// A load that was tipped is either still on hand or gone for good, and any other is neither.
pub proof fn is_on_hand_or_gone(yard: Yard, load: Load) {
  spec is_on_hand = yard.train.has(load) or any pile in yard.piles { pile.has(load) }
  spec is_gone = yard.dump.has(load) or yard.shipped.has(load)
  claim yard.received.has(load) == (is_on_hand or is_gone)
  claim not (is_on_hand and is_gone)

  has_one_copy_at_most(yard.received, load)
  prove copies(yard.received, load) == copies(everywhere(yard), load)
}

proof fn has_one_copy_at_most(loads: [Load], load: Load) {
  require every at, other in loads { other.number == at + 1 }

  claim copies(loads, load) <= if load.number <= loads.size { 1 } else { 0 }

  if loads.size > 0 { has_one_copy_at_most(loads[..loads.size - 1], load) }
}

pub fn Yard.new() -> Yard { Yard {} }

pub fn Yard.stockpiled(self) -> List<Load> {
  claim result == @piles[0] + @piles[1] + @piles[2]

  @piles.flat_map(pile => pile)
}

pub fn Yard.has_room(self, destination: Destination) -> Bool {
  match destination {
    :train => @train.size < wagons_per_train
    :pile(pile) => @piles[pile].size < layers_per_pile
    :dump => true
  }
}

pub fn Yard.tip(edit self, load: Load, destination: Destination) {
  proved require load.number == @received.size + 1 and @has_room(destination)

  claim @received == old @received + [load]
  claim @train == if destination is :train { old @train + [load] } else { old @train }
  claim @dump == if destination is :dump { old @dump + [load] } else { old @dump }
  claim every pile: Pile {
    @piles[pile]
      == if destination == :pile(pile) { (old @piles)[pile] + [load] } else { (old @piles)[pile] }
  }

  claim @shipped == old @shipped

  @received.push(load)
  match destination {
    :train => @train.push(load)
    :pile(pile) => @piles[pile].push(load)
    :dump => @dump.push(load)
  }
}

// Moves a stockpile's top layer, and returns it.
pub fn Yard.reclaim(edit self, pile: Pile, outlet: Outlet) -> Load {
  proved require not @piles[pile].is_empty() and (outlet is :dump or @has_room(:train))

  claim (old @piles)[pile] == @piles[pile] + [result]
  claim every other: Pile { other == pile or @piles[other] == (old @piles)[other] }
  claim @train == if outlet is :train { old @train + [result] } else { old @train }
  claim @dump == if outlet is :dump { old @dump + [result] } else { old @dump }
  claim @received == old @received and @shipped == old @shipped

  // Nothing newer is left behind.
  claim every layer in @piles[pile] { layer.number < result.number }

  top = @piles[pile].pop() else panic("the pile has a layer")
  match outlet {
    :train => @train.push(top)
    :dump => @dump.push(top)
  }

  top
}

// Sends the train's loads away, which leaves an empty train.
pub fn Yard.ship(edit self) {
  claim @shipped == old @shipped + old @train and @train.is_empty()
  claim @received == old @received and @piles == old @piles and @dump == old @dump

  @shipped.extend(@train)
  @train.clear()
}
