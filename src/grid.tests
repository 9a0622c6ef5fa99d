test "a sensor is in the pixel around it, even on the edge of the map or in no triangle" {
  corners = "sensor,A,0,0\nsensor,B,4,0\nsensor,C,4,4\nsensor,D,0,4\n"
  sensors = mesh.parse(corners + "sensor,E,2.5,0.9\ntriangle,A,B,D").sensors
  fitted = Grid.around(sensors, 4)
  expect sensors.map(sensor => fitted.spot(sensor)).map(spot => (spot.column, spot.row))
    == [(0, 3), (3, 3), (3, 0), (0, 0), (2, 3)]
}
