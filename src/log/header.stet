// Matches the log's columns to the mesh's sensors. The first column is the time, and the sensors'
// may come in any order, among others that are ignored.
import ../mesh { Sensor }
import ../mistake { Mistake }
import ./header_cells

// `columns` says which column each sensor is in, and `has_sensor` whether each column has one.
pub type Header {
  pub readonly sensor_names: Set<Text>,
  pub readonly columns: List<Size>,
  pub readonly has_sensor: List<Bool>,
  pub readonly ignored: List<Text>,
}
  claim every column in @columns { column < @has_sensor.size and @has_sensor[column] }
  claim every column, has_sensor in @has_sensor {
    if has_sensor { @columns.has(column) }
  }

// How many cells each row has to have.
pub fn Header.width(self) -> Size { @has_sensor.size }

// Reads the bytes that `header_cells.size_in` measured, or else the whole log. Damage is reported
// before any mistake in the names, since it may be why a name is missing.
pub fn Header.parse(bytes: [u8], sensors: [Sensor]) -> Header {
  claim if succeeds { not bytes.contains("\0\0") }
  claim if succeeds {
    every name: Text {
      result.sensor_names.has(name) == sensors.any(sensor => sensor.name == name)
    }
  }

  (line, row) = header_cells.split(bytes)
  sensor_names = Set.of(sensors.map(sensor => copy sensor.name))
  var found = Map<Text, Size>(), ignored = List<Text>()
  for column in 1..row.size {
    name = row[column].trim()
    if found.has(name) {
      fail Mistake { line, message: "sensor {name} has two columns" }
    }

    if sensor_names.has(name) {
      found[name] = column
    } else if not name.is_empty() {
      ignored.push(name)
    }
  }

  columns = sensors.map(sensor => {
    found.get(sensor.name)
      else fail Mistake { line, message: "sensor {sensor.name} has no column after the time" }
  })

  var has_sensor = List.filled(row.size, false)
  for column in columns { has_sensor[column] = true }
  Header { sensor_names, columns, has_sensor, ignored }
}
