test is_frame_name {
  "frame-000001.png"  => true
  "frame-1000000.png" => true
  "frame-000000.png"  => false
  "frame-0000001.png" => false
  "frame-00001.png"   => false
  "frame--00001.png"  => false
  "frame-+00001.png"  => false
  "frame-000001.PNG"  => false
  "frame-peaks.png"   => true
  "frame-Peaks.png"   => false
  "frame-peaks.png~"  => false
  "peaks.png"         => false
}

// Otherwise an earlier run's frame could be left among the next one's.
test "every frame's name is known for one" (rows_before: Size) {
  expect is_frame_name(frame_name(rows_before + 1))
}
