fn cells_of(line: Str) -> List<Text> {
  var found = List<Text>()
  count = each_cell(line, (column, cell) => {
    expect column == found.size
    found.push(cell.bytes().utf8_lossy())
  })

  expect count == found.size
  found
}

test cells_of {
  `"a,b",c,`      => ["a,b", "c", ""]
  `"","""","a"""` => ["", `"`, `a"`]
  `"a"",b"`       => [`a",b`]
  `",",",`        => [",", `"`, ""]
  `"a,"b"`        => [`"a`, "b"]
  `a"",b"`        => [`a""`, `b"`]
  `""",a`         => [`"""`, "a"]
  ` "a,b"`        => [` "a`, `b"`]
  `"a,b" `        => [`"a`, `b" `]
}
