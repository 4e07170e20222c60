import ./samples { load, numbers }

fn yard_after(destinations: [Destination]) -> Yard {
  var yard = Yard()
  for at, destination in destinations {
    if not yard.has_room(destination) { panic("there's no room for that load") }
    yard.tip(load(at + 1), destination)
  }

  yard
}

test "a load goes where it's tipped" {
  yard = yard_after([:train, :pile(0), :dump, :pile(2), :train])
  expect numbers(yard.train) == [1, 5] and numbers(yard.dump) == [3]
  expect yard.piles.map(pile => numbers(pile)) == [[2], [], [4]]
}

test "a stockpile gives its layers back in reverse" {
  var yard = yard_after([:pile(1), :pile(1), :pile(0), :pile(1)])
  expect yard.reclaim(1, :train).number == 4
  yard.tip(load(5), :pile(1))
  expect yard.reclaim(1, :dump).number == 5
  expect yard.reclaim(1, :train).number == 2
  expect yard.reclaim(1, :train).number == 1
  expect numbers(yard.train) == [4, 2, 1] and numbers(yard.dump) == [5]
  expect numbers(yard.piles[0]) == [3]
}

test "a pile holds five layers and a train eight wagons, and the dump never fills" {
  expect yard_after(List.filled(4, Destination.pile(0))).has_room(:pile(0))
  expect not yard_after(List.filled(5, Destination.pile(0))).has_room(:pile(0))
  expect yard_after(List.filled(7, Destination.train)).has_room(:train)
  expect not yard_after(List.filled(8, Destination.train)).has_room(:train)
  expect yard_after(List.filled(72, Destination.dump)).has_room(:dump)
}

test "a train takes only its own loads away" {
  var yard = yard_after([:train, :pile(0), :train])
  yard.ship()
  expect numbers(yard.shipped) == [1, 3] and yard.train.is_empty() and yard.piles[0].size == 1
}
