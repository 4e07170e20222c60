// How good a shift was. A shift of full trains that all meet their contracts earns about $540,000.

pub table Rank | title: Str         | min_earnings: Int {
  greenhorn    | "Greenhorn"        | Int.min_value()
  spotter      | "Truck spotter"    | 300_000
  dispatcher   | "Dispatcher"       | 380_000
  controller   | "Grade controller" | 450_000
  blend_master | "Blend master"     | 500_000
}

pub fn Rank.earned_by(earnings: Int) -> Rank {
  Rank.all.last_where(rank => earnings >= rank.min_earnings) else panic("anyone is a greenhorn")
}

pub fn Rank.next(self) -> Rank? { Rank.all.get(Int(self) + 1) }

expect Rank.earned_by(-300) == :greenhorn
expect Rank.earned_by(299_999) == :greenhorn and Rank.earned_by(300_000) == :spotter
expect Rank.spotter.next() == :dispatcher and Rank.blend_master.next() is none
