// Loads for tests.
import ./ore { Estimate, Grade, Load, Quality, Span, Tons }

// The estimate is the whole percent below the truth, up to three percent above that.
pub fn load(number: Size, tons: Tons = 100, iron: Grade = 625, impurity: Grade = 45) -> Load {
  estimate = Estimate { iron: span_around(iron), impurity: span_around(impurity) }
  Load(number, tons, estimate, Quality { iron, impurity })
}

fn span_around(truth: Grade) -> Span {
  Span { low: truth / 10 * 10, high: min(truth / 10 * 10 + 30, 1000) }
}

pub fn numbers(loads: [Load]) -> List<Int> { loads.map(each_load => Int(each_load.number)) }
