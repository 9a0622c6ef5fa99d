// A mesh as pixels and weights, for the reference drawing. Only tests use this.
import ../canvas { Spot }
import ../coverage { Span }
import ../grid { Corner, Grid, MapSize }
import ../mesh { Mesh }

// The range follows from those of Coordinate and MapSize, as a Weight's does.
pub type TotalWeight = i128 where 0 < it <= 1 << 98

// A triangle as pixels. At every pixel, its corners' weights add up to `total`.
pub data Patch { corners: [Corner; 3], total: TotalWeight, spans: List<Span>, pixel_count: Size }

// `spots` has the pixel that each sensor is in, and `patches` is in the order of the triangles.
pub data Layout { width: MapSize, height: MapSize, spots: List<Spot>, patches: List<Patch> }

// Fails if two triangles cover the same pixel.
pub fn lay_out(pack: Mesh, size: MapSize) -> Layout {
  grid = Grid.around(pack.sensors, size)
  var patches = List<Patch>()
  for number, spans in coverage.list_spans(pack, grid) {
    corners = grid.corners(pack.sensors, pack.triangles[number].corners)
    [a, b, c] = corners
    area = mesh.doubled_area(pack.sensors[a.sensor], pack.sensors[b.sensor], pack.sensors[c.sensor])
    patches.push(Patch {
      corners,
      total: area * 2 * size,
      spans,
      pixel_count: spans.sum(span => span.end - span.start),
    })
  }

  Layout {
    width: grid.width,
    height: grid.height,
    spots: pack.sensors.map(sensor => grid.spot(sensor)),
    patches,
  }
}
