import ./samples { Nudge, Pick, Spread, Unit, jumble, lattice }
import ./table_file

type SmallSize = Int where 1 <= it <= 40

test "every row meets the triangles of a lattice from left to right" (
  nudges: [Nudge; 9],
  unit: Unit,
  size: SmallSize,
) {
  pack = lattice(nudges, unit)
  plan = Plan(pack, size)
  expect plan.is_in_order

  triangles = plan.faces.map(face => {
    [a, b, c] = face.corners
    mesh.Triangle { corners: [Int(a), Int(b), Int(c)], line: 1 }
  })

  var ends = List.filled(size, 0), covered = 0
  for patch in layout.lay_out(Mesh { ..pack, triangles }, size).patches {
    covered += patch.pixel_count
    for span in patch.spans {
      expect ends[span.row] <= span.start
      ends[span.row] = span.end
    }
  }

  expect covered == layout.lay_out(pack, size).patches.sum(patch => patch.pixel_count)
}

fn refusal(attempt: fn() fails table_file.Mistake) -> Text? {
  attempt() catch e { return "{e.line}: {e.message}" }
  none
}

test "a mesh is refused just when two triangles share a pixel" (
  places: [(Spread, Spread); 7],
  picks: [[Pick; 3]; 3],
  size: SmallSize,
) {
  pack = jumble(places, picks, :plain) else return
  expect refusal(() => { _ = Plan(pack, size) })
    == refusal(() => { _ = layout.lay_out(pack, size) })
}

test "a sliver that lies across a triangle, between its pixels, can't be put in order" {
  text = "sensor,A,0,0\nsensor,B,8,0\nsensor,C,0,8\ntriangle,A,B,C\n"
  sliver = "sensor,D,1.9,1\nsensor,E,2.1,1\nsensor,F,2,4\ntriangle,D,E,F"
  expect Plan(mesh.parse(text), 8).is_in_order
  expect not Plan(mesh.parse(text + sliver), 8).is_in_order
}
