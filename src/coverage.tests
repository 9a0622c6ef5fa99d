// Shows each pixel as the letter of the triangle that covers it.
fn coverage(mesh_text: Str, size: MapSize) -> Text {
  pack = mesh.parse(mesh_text)
  fitted = Grid.around(pack.sensors, size)
  var rows = List.filled(fitted.height, List.filled(fitted.width, u8('.')))
  for number, spans in list_spans(pack, fitted) {
    for span in spans { rows[span.row][span.start..span.end].fill('a' + u8(number)) }
  }

  rows.map(row => row.utf8_lossy()).join(" ")
}

const corners = "sensor,A,0,0\nsensor,B,4,0\nsensor,C,4,4\nsensor,D,0,4\n"

test "y runs up, and a pixel on a shared side goes to the triangle on its right" {
  expect coverage(corners + "triangle,A,B,C\ntriangle,A,D,C", 4) == "bbba bbaa baaa aaaa"
}

test "pixels are square, whichever side is longer" {
  expect coverage("sensor,A,0,0\nsensor,B,6,0\nsensor,C,0,2\ntriangle,A,B,C", 6) == "a..... aaaa.."
  expect coverage("sensor,A,0,0\nsensor,B,2,0\nsensor,C,0,4\ntriangle,A,B,C", 4) == ".. a. a. aa"
}

test "triangles that overlap are refused" {
  expect coverage(corners + "triangle,A,B,C\ntriangle,A,B,D", 8) fails Mistake {
    line: 6,
    message: "this triangle overlaps the one on line 5",
  }
}

type Inside = Int where 1 <= it <= 11
type SmallSize = Int where 1 <= it <= 30

test "a fan of triangles covers its square with no gap or overlap" (
  x: Inside,
  y: Inside,
  split: Inside,
  size: SmallSize,
) {
  // F lies on the side from A to E without being a corner of the triangle across it.
  fan = """
    sensor,A,0,0
    sensor,B,144,0
    sensor,C,144,144
    sensor,D,0,144
    sensor,E,{12 * x},{12 * y}
    sensor,F,{split * x},{split * y}
    triangle,A,B,F
    triangle,B,F,E
    triangle,B,C,E
    triangle,C,E,D
    triangle,D,A,E
    """
  expect not coverage(fan, size).has('.')
}
