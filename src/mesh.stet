// Where the sensors are, and the triangles that connect them.
import ./mistake { Mistake }
import ./strict_csv

// In any unit of length. x runs to the right, and y runs up.
pub type Length = Decimal(6)
pub type Coordinate = Length where -1_000_000 <= it <= 1_000_000

pub data Sensor { name: Text, x: Coordinate, y: Coordinate }

// The corners are positions in the list of sensors, in either order around the triangle.
pub data Triangle { corners: [Size; 3], line: Int }

pub data Mesh { sensors: List<Sensor>, triangles: List<Triangle> }

// Reads rows of the forms `sensor,NAME,X,Y` and `triangle,NAME,NAME,NAME`. A triangle has to come
// after its sensors.
pub fn parse(text: Str) -> Mesh {
  var mesh = Mesh { sensors: [], triangles: [] }, numbers = Map<Text, Size>(), last_line = 1
  strict_csv.each_row(without_quotes_in_comments(text), (line, cells) => {
    if cells.all(cell => cell.trim().is_empty()) { return }  // A spreadsheet's blank row.
    last_line = line
    match cells.map(cell => cell.trim())[..] {
      ["sensor", name, x, y] if not name.is_empty() => {
        if numbers.has(name) {
          fail Mistake { line, message: "there's already a sensor {name}" }
        }

        numbers[name] = mesh.sensors.size
        mesh.sensors.push(Sensor {
          name,
          x: parse_coordinate(x, line),
          y: parse_coordinate(y, line),
        })
      }
      ["triangle", a, b, c] => {
        corners = [find(numbers, a, line), find(numbers, b, line), find(numbers, c, line)]
        if doubled_area(
          mesh.sensors[corners[0]],
          mesh.sensors[corners[1]],
          mesh.sensors[corners[2]],
        ) == 0 {
          fail Mistake { line, message: "this triangle's corners are in a straight line" }
        }

        mesh.triangles.push(Triangle { corners, line })
      }
      [first, ..] if first.starts_with("#") => {}
      else => fail Mistake { line, message: "expected sensor,NAME,X,Y or triangle,NAME,NAME,NAME" }
    }
  })

  if mesh.triangles.is_empty() {
    fail Mistake { line: last_line, message: "the mesh has no triangles" }
  }

  mesh
}

// A comment is free text, but to a reader of CSV a quote in it is a mistake, or else opens a cell
// that takes in the rows below.
fn without_quotes_in_comments(text: Str) -> Text {
  var lines = List<Text>(), is_in_quotes = false
  for line in text.split('\n') {
    if not is_in_quotes and line.trim_prefix("\u{feff}").trim().starts_with("#") {
      lines.push(line.replace("\"", "'"))
    } else {
      if line.count("\"") % 2 == 1 { is_in_quotes = not is_in_quotes }
      lines.push(line)
    }
  }

  lines.join("\n")
}

fn find(numbers: Map<Text, Size>, name: Str, line: Int) -> Size {
  numbers.get(name) else fail Mistake { line, message: "no sensor {name} comes before this line" }
}

fn parse_coordinate(text: Str, line: Int) -> Coordinate {
  if text.to_float() is some(number)
      and Length.from_float(number, :half_even) is some(length)
      and Coordinate.of(length) is some(coordinate) {
    return coordinate
  }

  fail Mistake { line, message: "expected a number from -1000000 to 1000000, not \"{text}\"" }
}

// This is positive if a, b and c run counterclockwise.
pub fn doubled_area(a: Sensor, b: Sensor, c: Sensor) -> i128 {
  i128((b.x - a.x).units) * (c.y - a.y).units - i128((b.y - a.y).units) * (c.x - a.x).units
}

pub fn counterclockwise(sensors: [Sensor], corners: [Size; 3]) -> [Size; 3] {
  [a, b, c] = corners
  if doubled_area(sensors[a], sensors[b], sensors[c]) < 0 { [a, c, b] } else { corners }
}
