test is_frame_name {
  "frame-000001.png"  => true
  "frame-1000000.png" => true
  "frame-0000001.png" => false
  "frame-00001.png"   => false
  "frame--00001.png"  => false
  "frame-+00001.png"  => false
  "frame-000001.PNG"  => false
}

// Otherwise an earlier run's frame could be left among the next one's.
test "every frame's name is known for one" (number: Size) {
  expect is_frame_name(frame_name(number))
}
