import ./samples { at }

test "the first slide may push any tile in line with the gap" {
  expect Tray.new().slides().map(grid.name).join(" ") == "c1 c2 a3 b3 d3 e3 c4 c5"
  expect Tray.new().refusal(at("c3")) == :is_gap
  expect Tray.new().refusal(at("a1")) == :not_in_line
}

test "a reply can't push back, by fewer tiles, as many or more" {
  expect Tray.new().after(at("a3")).refusal(at(each("b3", "c3", "e3"))) == :pushes_back
}

test "a reply can turn, or carry on the same way" {
  expect Tray.new().after(at("b3")).slides().map(grid.name).join(" ") == "b1 b2 a3 b4 b5"
}

test "a slide moves its tiles one cell, and leaves the others" (seed: u32) {
  var rng = random.new(seed)
  tray = Tray.shuffled(edit rng)
  expect tray.slides().size == 8
  for pushed in tray.slides() {
    next = tray.after(pushed)
    expect next.cells[pushed] is none
    for cell in 0..cell_count {
      if cell == tray.gap { continue }
      expect next.cells[grid.carried(cell, pushed, tray.gap)] == tray.cells[cell]
    }
  }
}
