import ./samples { load, numbers }

// Two standard trains, and loads of 100 tons that each meet the contract.
fn shift_after(moves: [Move]) -> Shift {
  var shift = Shift(List.filled_by(24, at => load(at + 1)), [:standard, :standard])
  for move in moves { shift.play(move) }
  shift
}

fn tips(count: Size, destination: Destination) -> List<Move> {
  List.filled(count, Move.tip(destination))
}

fn full_train() -> List<Move> { tips(8, :train) + tips(4, :dump) + [Move.send_train] }

test "a train pays when it leaves" {
  expect shift_after(tips(8, :train) + tips(4, :dump)).earnings() == 0
  shift = shift_after(full_train())
  expect shift.earnings() == 80_000 and shift.yard.train.is_empty()
  expect shift.line()[0].number == 13 and shift.trucks_until_due() == 12
}

test "the trucks wait for a train that's due, but the loader doesn't" {
  var shift = shift_after(tips(2, :pile(1)) + tips(10, :dump))
  expect shift.play(:tip(:dump)) fails :train_due
  shift.play(:reclaim(1, :train))
  shift.play(:send_train)
  expect numbers(shift.departures[0].wagons) == [2]
}

test "a train can take every truck and layer that's counted for it, and none once it has left" {
  shift = shift_after(tips(1, :train) + tips(2, :pile(0)) + tips(8, :dump))
  expect shift.fillable_wagons() == 3

  moves = [Move.send_train] + tips(2, :train) + List.filled(3, Move.reclaim(0, :train))
  expect numbers(shift.train_after(moves)) == [1, 12, 3, 2]
  expect numbers(shift.train_after(tips(1, :train) + [Move.send_train] + moves)) == [1, 12]
}

test "the loader charges for each ton, wherever it goes" {
  expect shift_after(tips(2, :pile(0)) + [Move.reclaim(0, :train)]).earnings() == -300
  expect shift_after(tips(2, :pile(0)) + [Move.reclaim(0, :dump)]).earnings() == -300
}

test "a move that can't be made says why" {
  expect shift_after(tips(9, :train)) fails :train_full
  expect shift_after(
    tips(1, :pile(2)) + tips(8, :train) + [Move.reclaim(2, :train)]
  ) fails :train_full
  expect shift_after(tips(6, :pile(0))) fails :pile_full
  expect shift_after([:reclaim(0, :dump)]) fails :pile_empty
  expect shift_after(tips(11, :dump) + [Move.send_train]) fails :train_not_due
}

test "a truck in view, a wagon or a buried layer can be rushed, even when the train is due" {
  before = shift_after(tips(8, :dump) + tips(1, :train) + tips(3, :pile(0)))
  var shift = copy before
  shift.play(:rush(each(9..=16)))
  expect shift.earnings() == -500 and shift.rushes_left() == 5
  expect shift.yard == before.yard and shift.line() == before.line() and shift.departures.is_empty()
}

test "a rush that can't be made says why, and costs nothing" {
  before =
    shift_after(tips(10, :dump) + tips(2, :train) + [Move.send_train, :tip(:dump), :rush(15)])
  for (number, reason) in [
    (0, Refusal.no_such_load),
    (9, Refusal.has_result),
    (10, Refusal.dumped),
    (11, Refusal.shipped),
    (13, Refusal.dumped),
    (15, Refusal.has_result),
    (18, Refusal.not_in_view),
    (24, Refusal.not_in_view),
    (25, Refusal.no_such_load),
  ] {
    var shift = copy before
    expect shift.refusal(:rush(number)) == reason
    expect shift.play(:rush(number)) fails _
    expect shift == before
  }
}

test "a new train brings no new rushes" {
  six = tips(2, :train) + List.filled_by(6, at => Move.rush(at + 1)) + tips(10, :dump)
  expect shift_after(six + [Move.send_train, :rush(13)]) fails :no_rushes_left
}

test "the shift is over when the last train has left" {
  var shift = shift_after(full_train() + full_train())
  expect shift.is_over() and shift.contract() is none and shift.line().is_empty()
  expect shift.play(
    each(Move.tip(:dump), Move.send_train, Move.reclaim(0, :dump), Move.rush(24))
  ) fails :shift_over
}

test "every shift has the same six contracts, and begins with the easiest" (seed: Int) {
  timetable = Shift.from_seed(seed).timetable
  expect timetable[0] == :bulk
  expect timetable.map(contract => contract.price).sorted() == [80, 100, 100, 120, 140, 140]
}

test "the seed can put the other five in any order" {
  expect Set.of(List.filled_by(500, seed => Shift.from_seed(seed).timetable)).size == 30
}

test "a mixed shift differs from its seed's ordinary one only in the ore of every third truck" (
  seed: Int,
) {
  (ordinary, mixed) = (Shift.from_seed(seed), Shift.from_seed(seed, :mixed))
  expect mixed.timetable == ordinary.timetable and mixed.dug.size == 72
  for at, truck in mixed.dug {
    if at % 3 == 2 {
      expect truck.number == at + 1 and truck.tons == ordinary.dug[at].tons
      expect (truck.estimate.iron.low, truck.estimate.iron.high) == (520, 700)
      expect (truck.estimate.impurity.low, truck.estimate.impurity.high) == (10, 90)
    } else {
      expect truck == ordinary.dug[at]
    }
  }
}

// Players tell each other their seeds. This sum was taken before there was mixed ground.
test "an ordinary shift has the loads that its seed has always had" {
  loads = List.filled_by(200, seed => Shift.from_seed(seed)).flat_map(shift => shift.dug)
  expect loads.sum(truck => {
    grades = 3 * truck.truth.iron + 5 * truck.truth.impurity + 7 * truck.estimate.iron.low
    truck.number * (truck.tons + grades)
  }) == 3_305_015_834
}
