// The counting behind `some_picture_is_free`.
part of picture

spec fn picture_at(tray: Tray, group: Group) -> Picture? {
  Picture {
    first: try tray.cells[group.first],
    corner: try tray.cells[group.corner],
    last: try tray.cells[group.last],
  }
}

spec fn placements_without(gap: Cell) -> [Group] { placements.filter(group => avoids(group, gap)) }

proof fn gap_breaks_three_placements(gap: Cell) {
  claim placements_without(gap).size <= 61

  // Where the four placements of a small square that has the gap begin.
  at = 4 * (min(gap / side, side - 2) * (side - 1) + min(gap % side, side - 2))
  square = placements[at..at + 4]
  prove square.count(group => avoids(group, gap)) == 1
  prove placements == placements[..at] + square + placements[at + 4..]
}

spec fn avoids(group: Group, gap: Cell) -> Bool {
  group.first != gap and group.corner != gap and group.last != gap
}
