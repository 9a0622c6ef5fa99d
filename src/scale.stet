// The temperatures at which one band ends and the next begins.
import ./temperature { Temperature }

pub const max_bands = 64

// Band 0 is the coolest. A temperature's band is the number of edges that it's above.
pub type Band = Int where 0 <= it < max_bands

pub type Edges = List<Temperature> where it.size < max_bands and it.is_sorted()

// The warning is always one of the edges, so every band is either wholly over it or not at all.
pub type Scale { pub readonly edges: Edges, pub readonly first_hot: Band }
  where 1 <= first_hot <= edges.size

// Puts an edge at every step from `low`, at `high` and at the warning. Returns none if that makes
// too many bands.
pub fn Scale.stepped(
  low: Temperature,
  high: Temperature,
  step: Temperature,
  warning: Temperature,
) -> Scale? {
  require low <= high, step > 0
  claim if result is some(made) { made.warning() == warning }

  if (high - low).units / step.units >= max_bands { return none }
  var edges: List<Temperature> = [high, warning]
  for units in low.units..high.units by step.units { edges.push(temperature.Degrees.units(units)) }
  edges.sort()
  edges.dedup()
  if edges.size >= max_bands { return none }
  position = edges.find(warning) else panic("the warning was added")
  Scale { edges, first_hot: position + 1 }
}

pub fn Scale.warning(self) -> Temperature { @edges[@first_hot - 1] }

pub fn Scale.band_count(self) -> Int { @edges.size + 1 }
