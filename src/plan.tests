import random
import ./mistake
import ./reference/layout
import ./samples { Nudge, Pick, Spread, Unit, close_call, jumble, lattice, uneven_pack }

type SmallSize = Int where 1 <= it <= 40

test "every row meets the triangles of a lattice from left to right" (
  nudges: [Nudge; 9],
  unit: Unit,
  size: SmallSize,
) {
  pack = lattice(nudges, unit)
  plan = Plan(pack, size)
  expect plan.is_in_order

  triangles = plan.faces.map(face => {
    [a, b, c] = face.corners
    mesh.Triangle { corners: [Int(a), Int(b), Int(c)], line: 1 }
  })

  var ends = List.filled(size, 0), covered = 0
  for patch in layout.lay_out(Mesh { ..pack, triangles }, size).patches {
    covered += patch.pixel_count
    for span in patch.spans {
      expect ends[span.row] <= span.start
      ends[span.row] = span.end
    }
  }

  expect covered == layout.lay_out(pack, size).patches.sum(patch => patch.pixel_count)
}

fn refusal(attempt: fn() fails mistake.Mistake) -> Text? {
  attempt() catch e { return "{e.line}: {e.message}" }
  none
}

test "a mesh is refused just when two triangles share a pixel" (
  places: [(Spread, Spread); 7],
  picks: [[Pick; 3]; 3],
  size: SmallSize,
) {
  pack = jumble(places, picks, :plain) else return
  expect refusal(() => { _ = Plan(pack, size) })
    == refusal(() => { _ = layout.lay_out(pack, size) })
}

test "a sliver that lies across a triangle, between its pixels, can't be put in order" {
  text = "sensor,A,0,0\nsensor,B,8,0\nsensor,C,0,8\ntriangle,A,B,C\n"
  sliver = "sensor,D,1.9,1\nsensor,E,2.1,1\nsensor,F,2,4\ntriangle,D,E,F"
  expect Plan(mesh.parse(text), 8).is_in_order
  expect not Plan(mesh.parse(text + sliver), 8).is_in_order
}

// The proofs about pictures say nothing of a plan that isn't in order.
test "a whole pack is put in order" (seed: u64, size: MapSize) {
  var rng = random.new(seed)
  expect Plan(uneven_pack(6, 5, edit rng), size).is_in_order
}

test "so is a large map with slivers and gaps" (seed: u64) {
  case = close_call(seed)
  expect Plan(case.pack, case.size).is_in_order
}

test "so is a mesh whose sensors lie on other triangles' sides" (seed: u64, size: MapSize) {
  var rng = random.new(seed)
  var pack = mesh.parse(
    "sensor,A,0,0\nsensor,B,8192,0\nsensor,C,0,8192\nsensor,D,8192,8192\n"
      + "triangle,A,B,C\ntriangle,B,C,D"
  )

  // Each step halves one side of one triangle, and leaves the triangle beyond that side whole.
  for _ in 0..12 {
    var corners = pack.triangles.swap_remove(rng.below(pack.triangles.size)).corners
    rng.shuffle(edit corners)
    [a, b, c] = corners
    (start, end, middle) = (pack.sensors[a], pack.sensors[b], pack.sensors.size)
    pack.sensors.push(Sensor {
      name: "S{middle}",
      x: mesh.Length.units((start.x + end.x).units / 2),
      y: mesh.Length.units((start.y + end.y).units / 2),
    })

    pack.triangles.push(Triangle { corners: [a, middle, c], line: 1 })
    pack.triangles.push(Triangle { corners: [middle, b, c], line: 1 })
  }

  expect Plan(pack, size).is_in_order
}

test "faces that are out of order are noticed" (nudges: [Nudge; 9], unit: Unit) {
  plan = Plan(lattice(nudges, unit), 40)
  expect plan.check_order(plan.faces) and not plan.check_order(plan.faces.reversed())
}
