// Packs for the tests to draw.
import random
import ./grid { MapSize }
import ./mesh { Coordinate, Length, Mesh, Sensor, Triangle }
import ./scale { Scale }
import ./temperature { Degrees, Reading }

pub type Offset = Int where 0 <= it <= 2
pub data Nudge { x: Offset, y: Offset, flips: Bool }

// The length of one unit of the lattice, from the least that a mesh can hold to the most.
pub table Unit | millionths: Int {
  tiny         | 1
  plain        | 1_000_000
  odd          | 1_234_567
  huge         | 111_111_111_111
}

// Three rows of three sensors, 8 units apart and each nudged a little, joined by eight triangles.
// With such round numbers, pixels often fall exactly on a side or on the edge of a band.
pub fn lattice(nudges: [Nudge; 9], unit: Unit) -> Mesh {
  sensors = List.filled_by(9, n => {
    Sensor { name: "S{n}", x: place(n % 3, nudges[n].x, unit), y: place(n / 3, nudges[n].y, unit) }
  })

  var triangles = List<Triangle>()
  for n in [0, 1, 3, 4] {
    halves: [[Size; 3]; 2] = if nudges[n].flips {
      [[n, n + 1, n + 3], [n + 1, n + 3, n + 4]]
    } else {
      [[n, n + 4, n + 1], [n, n + 4, n + 3]]
    }

    for corners in halves {
      triangles.push(Triangle { corners, line: triangles.size + 1 })
    }
  }

  Mesh { sensors, triangles }
}

fn place(position: Int, offset: Offset, unit: Unit) -> Coordinate {
  Length.units((8 * position + offset - 9) * unit.millionths)
}

pub type Fives = Int where 2 <= it <= 18

// Mostly readings near the edges of the usual scale, which few of all readings are.
pub type Sample =
  | on_edge(Fives)
  | just_over(Fives)
  | between(u16)
  | coldest
  | hottest
  | other(Reading)

pub fn Sample.reading(self) -> Reading {
  match self {
    :on_edge(fives) => :measured(Degrees.units(5000 * fives))
    :just_over(fives) => :measured(Degrees.units(5000 * fives + 1))
    :between(thousandths) => :measured(Degrees.units(15_000 + Int(thousandths)))
    :coldest => :measured(-273.15)
    :hottest => :measured(10_000)
    :other(reading) => reading
  }
}

pub fn usual_scale() -> Scale { Scale.stepped(20, 80, 5, 60) else panic("that's 14 bands") }

pub type Spread = Int where 0 <= it <= 12
pub type Pick = Int where 0 <= it < 7

// Up to seven sensors anywhere on a small grid, with triangles between any of them. So triangles
// may overlap, repeat, leave gaps or meet in the middle of a side. Returns none if there are none.
pub fn jumble(places: [(Spread, Spread); 7], picks: [[Pick; 3]], unit: Unit) -> Mesh? {
  sensors = List.filled_by(7, n => {
    (x, y) = places[n]
    Sensor {
      name: "S{n}",
      x: Length.units((x - 6) * unit.millionths),
      y: Length.units((y - 6) * unit.millionths),
    }
  })

  var triangles = List<Triangle>()
  for [a, b, c] in picks {
    if mesh.doubled_area(sensors[a], sensors[b], sensors[c]) == 0 { continue }
    triangles.push(Triangle { corners: [a, b, c], line: triangles.size + 1 })
  }

  if triangles.is_empty() { none } else { Mesh { sensors, triangles } }
}

// Rows of unevenly spaced sensors, as in a real pack.
pub fn uneven_pack(columns: Int, rows: Int, edit rng: random.Rng) -> Mesh {
  sensors = List.filled_by(columns * rows, n => Sensor {
    name: "S{n}",
    x: Length.units(100_000 * (300 * (n % columns) + rng.below(140))),
    y: Length.units(100_000 * (300 * (n / columns) + rng.below(140))),
  })

  var triangles = List<Triangle>()
  for n in 0..columns * (rows - 1) {
    if n % columns == columns - 1 { continue }
    triangles.push(Triangle { corners: [n, n + 1, n + columns], line: 1 })
    triangles.push(Triangle { corners: [n + 1, n + columns, n + columns + 1], line: 1 })
  }

  Mesh { sensors, triangles }
}

// Readings within a degree of a band's edge, but for a runaway that reaches this far from the
// middle sensor. It has failed at its center, and a few other sensors have come loose.
pub fn runaway(pack: Mesh, reach: F64, edit rng: random.Rng) -> List<Reading> {
  middle = pack.sensors[pack.sensors.size / 2]
  pack.sensors.map(sensor => {
    distance = F64((sensor.x - middle.x).units).hypot(F64((sensor.y - middle.y).units)) / 1e6
    heat = (700.0 * (-(distance / reach).powi(2)).exp()).to_int() else panic("it's at most 700")
    if heat > 500 or rng.below(100) == 0 { return :failed }
    :measured(Degrees.units(44_000 + 1000 * heat + 10 * rng.below(200)))
  })
}

pub data Case { pack: Mesh, size: MapSize, readings: List<Reading> }

// An input on which rounding matters. Its lines are long, so that the error in a slope adds up, and
// its numbers are round, so that many centers lie exactly on a line or only just miss it.
pub fn close_call(seed: u64) -> Case {
  var rng = random.new(seed)
  size = [8192, 8190, 8192 - rng.below(200), 700 + rng.below(7493)][rng.below(4)]
  (columns, rows) = (2 + rng.below(2), 2 + rng.below(2))

  // Half a pixel is a whole number of units, or else the sensors are evenly spaced.
  half_pixel = [1, 1000, 122_070_312][rng.below(3)]
  is_even = rng.below(2) == 0
  xs = stops(
    columns,
    [2 * size, 2 * size, 1 + rng.below(2 * size), 3][rng.below(4)],
    is_even,
    edit rng,
  )
  ys = stops(rows, [2 * size, 2 * size, 2 * size, 3][rng.below(4)], is_even, edit rng)
  sensors = List.filled_by(columns * rows, n => Sensor {
    name: "S{n}",
    x: Length.units((xs[n % columns] - size) * half_pixel),
    y: Length.units((size - ys[n / columns]) * half_pixel),
  })

  var triangles = List<Triangle>()
  for n in 0..columns * (rows - 1) {
    if n % columns == columns - 1 { continue }
    halves: [[Size; 3]; 2] = [[n, n + 1, n + columns], [n + 1, n + columns, n + columns + 1]]
    for corners in halves {
      if rng.below(8) > 0 or n == 0 { triangles.push(Triangle { corners, line: 1 }) }
    }
  }

  // The readings in a row of sensors may be nearly the same, so that bands end nearly level.
  var readings = List<Reading>()
  are_level = rng.below(3) == 0
  for n in 0..sensors.size {
    if are_level and n % columns > 0 and readings[n - 1] is :measured(beside) {
      readings.push(:measured(Degrees.units(beside.units + rng.below(41) - 20)))
    } else if rng.below(20) == 0 {
      readings.push(:failed)
    } else {
      nudge = [0, 0, 0, 1, -1, 1000 * rng.below(5)][rng.below(6)]
      readings.push(:measured(Degrees.units(5000 * (8 + rng.below(7)) + nudge)))
    }
  }

  Case { pack: Mesh { sensors, triangles }, size, readings }
}

// Two or three places from 0 to `length`. If they aren't even, the middle one may leave a sliver.
fn stops(count: Int, length: Int, is_even: Bool, edit rng: random.Rng) -> List<Int> {
  if count == 2 or length < 2 { return List.filled_by(count, n => n * length) }
  [
    0,
    if is_even { length / 2 } else { [1, length - 1, 1 + rng.below(length - 1)][rng.below(3)] },
    length,
  ]
}
