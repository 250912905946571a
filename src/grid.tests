test from_name {
  "a1"  => 0
  "c2"  => 7
  "e5"  => 24
  "f1"  => none
  "a0"  => none
  "a6"  => none
  "a11" => none
  ""    => none
}

test direction {
  7, 5  => :left
  7, 9  => :right
  7, 2  => :up
  7, 22 => :down
  7, 7  => none
  7, 13 => none
  4, 5  => none  // A row doesn't wrap around to the next.
}

test "a slide carries just the tiles from the pushed one to the gap" {
  expect [5, 6, 7, 9].map(cell => carried(cell, 6, 8)) == [5, 7, 8, 9]
  expect [7, 8, 12, 17].map(cell => carried(cell, 12, 2)) == [2, 8, 7, 17]
}

test "turning the tray makes a slide point up" (from: Cell, to: Cell) {
  if direction(from, to) is some(way) {
    expect direction(turned(from, way), turned(to, way)) == :up
  }
}
