// The pit, which digs all of a shift's loads before the first truck arrives.
import random { Rng }
import ./ore { Estimate, Load, Quality, Span, least_tons, most_tons }

// A mixed shift is dug along the edge of the ore, where some loads could be almost anything.
pub type Ground = ordinary | mixed

type Percent = Int where 0 <= it <= 90

// A part of the pit, with the lowest iron and impurity that its estimates can start at.
table Face | iron: Percent | impurity: Percent {
  rich     | 62            | 1
  good     | 60            | 2
  dirty    | 61            | 6
  lean     | 55            | 1
  middling | 57            | 4
  barren   | 47            | 8
}

// The shovel stays at one face for this many trucks. Good and bad ore come in runs, which is what
// makes a stockpile worth having.
const trucks_per_face = 4

// In mixed ground, every load whose number is a multiple of this one is from the edge of the ore.
const trucks_per_edge_load = 3

pub const edge_estimate = Estimate {
  iron: Span { low: 520, high: 700 },
  impurity: Span { low: 10, high: 90 },
}

// The shovel visits every face before it returns to one, so no shift is much richer than another.
pub fn dig(edit rng: Rng, count: Size, ground: Ground) -> List<Load> {
  claim result.size == count
  claim every at in 0..count { result[at].number == at + 1 }

  var loads = List<Load>(), faces = copy Face.all
  for at in 0..count {
    visit = at / trucks_per_face % faces.size
    if visit == 0 and at % trucks_per_face == 0 { rng.shuffle(edit faces) }
    loads.push(dig_load(edit rng, faces[visit], at + 1))
  }

  // This draws its numbers last, so that all else is as in the seed's ordinary shift.
  if ground is :mixed {
    for edit load in loads {
      if load.number % trucks_per_edge_load == 0 {
        load = Load(load.number, load.tons, edge_estimate, draw_truth(edit rng, edge_estimate))
      }
    }
  }

  loads
}

fn dig_load(edit rng: Rng, face: Face, number: Size) -> Load {
  iron = percent_span(face.iron + rng.between(0, 3), width: rng.between(3, 6))
  impurity = percent_span(face.impurity + rng.between(0, 1), width: rng.between(2, 3))
  estimate = Estimate { iron, impurity }
  truth = draw_truth(edit rng, estimate)
  Load(number, rng.between(least_tons, most_tons), estimate, truth)
}

// The truth is equally likely to be anywhere in the estimate, so the estimate gives nothing away.
fn draw_truth(edit rng: Rng, estimate: Estimate) -> Quality {
  Quality {
    iron: rng.between(estimate.iron.low, estimate.iron.high),
    impurity: rng.between(estimate.impurity.low, estimate.impurity.high),
  }
}

fn percent_span(low: Percent, width: Percent) -> Span {
  Span { low: low * 10, high: (low + width) * 10 }
}
