import ./samples { at, tray_in_play }

fn tile_at(tray: Tray, x: Int, y: Int) -> Pattern? {
  if 0 <= x < 5 and 0 <= y < 5 { tray.cells[5 * y + x] } else { none }
}

// Lays the picture's corner on each cell, and turns its two arms around it.
fn model_is_in(picture: Picture, tray: Tray) -> Bool {
  for x in 0..5 {
    for y in 0..5 {
      for (dx, dy) in [(0, 1), (1, 0), (0, -1), (-1, 0)] {
        if tile_at(tray, x, y) == picture.corner
            and tile_at(tray, x + dx, y + dy) == picture.first
            and tile_at(tray, x + dy, y - dx) == picture.last {
          return true
        }
      }
    }
  }

  false
}

test "pictures are found just where a plain model finds them" (seed: u32) {
  tray = tray_in_play(seed)
  for picture in all_pictures {
    expect picture.is_in(tray) == model_is_in(picture, tray)
    expect picture.cells_in(tray).is_empty() == not model_is_in(picture, tray)
  }
}

test "a mirror image doesn't count" {
  var tray = Tray.new()
  for name in ["c5", "e5", "e3", "c3"] { tray = tray.after(at(name)) }

  picture = Picture { first: :dots, corner: :stripes, last: :ring }
  expect picture.cells_in(tray).map(grid.name).join(" ") == "c4 b4 b3"
  expect not Picture { first: :ring, corner: :stripes, last: :dots }.is_in(tray)
}

test "there are 64 different pictures" { expect Set.of(all_pictures).size == 64 }
