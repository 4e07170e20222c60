// How good a shift was. A shift of full trains that all meet their contracts earns about $540,000.

pub table Rank | title: Str         | min_earnings: Int {
  greenhorn    | "Greenhorn"        | Int.min_value()
  spotter      | "Truck spotter"    | 300_000
  dispatcher   | "Dispatcher"       | 380_000
  controller   | "Grade controller" | 450_000
  blend_master | "Blend master"     | 500_000
}

pub fn Rank.earned_by(earnings: Int) -> Rank {
  // It's the highest rank that these earnings reach.
  claim every rank: Rank {
    (Int(rank) <= Int(result)) == (earnings >= rank.min_earnings)
  }

  Rank.all.last_where(rank => earnings >= rank.min_earnings) else panic("anyone is a greenhorn")
}

pub fn Rank.next(self) -> Rank? { Rank.all.get(Int(self) + 1) }

expect Rank.spotter.next() == :dispatcher and Rank.blend_master.next() is none

// Each rank begins at the figure in NOTES.md, and not a dollar sooner.
test Rank.earned_by {
  Int.min_value() => :greenhorn
  -300            => :greenhorn
  299_999         => :greenhorn
  300_000         => :spotter
  379_999         => :spotter
  380_000         => :dispatcher
  449_999         => :dispatcher
  450_000         => :controller
  499_999         => :controller
  500_000         => :blend_master
  Int.max_value() => :blend_master
}
