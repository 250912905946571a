// Why a table that's right at every position gives the true distance in every tray.
part of distances

spec fn is_lower_bound(
  bound: u8,
  distances: Distances,
  gap: Cell,
  firsts: [Cell],
  corners: [Cell],
  lasts: [Cell],
) -> Bool {
  every first in firsts {
    every corner in corners {
      every last in lasts {
        bound <= distances.slides[Position { gap, group: Group { first, corner, last } }.index()]
      }
    }
  }
}

spec fn is_entry_or_unreached(
  distance: u8,
  distances: Distances,
  picture: Picture,
  tray: Tray,
  last_slide: Direction,
) -> Bool {
  distance == unreached or any group: Group {
    has_tiles(tray, group, picture) and distance == distances.entry(tray.gap, group, last_slide)
  }
}

// First, turning the tray changes nothing, so the table is right whichever way the last slide went.

// The way that tiles which went `way` travel, once the tray is turned so that `up` points up.
spec fn turned_way(way: Direction, up: Direction) -> Direction {
  Direction.all[(Int(way) - Int(up) + 4) % 4]
}

proof fn turning_keeps_direction(from: Cell, to: Cell, up: Direction) {
  claim grid.direction(grid.turned(from, up), grid.turned(to, up))
    == match grid.direction(from, to) {
      some(way) => turned_way(way, up)
      none => none
    }
}

proof fn turning_keeps_carrying(cell: Cell, pushed: Cell, gap: Cell, up: Direction) {
  claim grid.carried(grid.turned(cell, up), grid.turned(pushed, up), grid.turned(gap, up))
    == grid.turned(grid.carried(cell, pushed, gap), up)
}

proof fn turns_add_up(cell: Cell, way: Direction, up: Direction) {
  claim grid.turned(grid.turned(cell, up), turned_way(way, up)) == grid.turned(cell, way)
}

proof fn turning_keeps_placements(group: Group, up: Direction) {
  claim is_placement(group.map(cell => grid.turned(cell, up))) == is_placement(group)
}

spec fn may_follow(last_slide: Direction, pushed: Cell, gap: Cell) -> Bool {
  grid.direction(pushed, gap) is some(way) and not way.is_opposite(last_slide)
}

// Sliding in the turned tray comes to the same as sliding first.
proof fn turning_keeps_slides(position: Position, pushed: Cell, up: Direction) {
  claim position.turned(up).next(grid.turned(pushed, up))
    == match grid.direction(pushed, position.gap) {
      some(way) if not way.is_opposite(up) => position.after(pushed).turned(way)
      else => none
    }

  turning_keeps_direction(pushed, position.gap, up)
  if grid.direction(pushed, position.gap) is some(way) {
    turning_keeps_carrying(position.group.first, pushed, position.gap, up)
    turning_keeps_carrying(position.group.corner, pushed, position.gap, up)
    turning_keeps_carrying(position.group.last, pushed, position.gap, up)
    next = position.after(pushed)
    turns_add_up(pushed, way, up)
    turns_add_up(next.group.first, way, up)
    turns_add_up(next.group.corner, way, up)
    turns_add_up(next.group.last, way, up)
  }
}

spec fn Distances.entry_after(self, position: Position, pushed: Cell) -> Int {
  way = grid.direction(pushed, position.gap) else return unreached
  @entry(pushed, position.after(pushed).group, way)
}

proof fn entry_is_right(distances: Distances, position: Position, up: Direction) {
  spec distance = distances.entry(position.gap, position.group, up)
  claim (distance < unreached) == position.is_possible()
  claim (distance == 0) == (position.is_possible() and is_placement(position.group))
  claim if 0 < distance < unreached {
    any pushed: Cell {
      may_follow(up, pushed, position.gap)
        and distances.entry_after(position, pushed) + 1 == distance
    }
  }

  claim if distance < unreached {
    every pushed: Cell {
      if may_follow(up, pushed, position.gap) {
        distances.entry_after(position, pushed) + 1 >= distance
      }
    }
  }

  turned = position.turned(up)
  prove is_right_at(distances.slides, turned)
  prove turned.is_possible() == position.is_possible() by {
    prove every a: Cell {
      every b: Cell { (grid.turned(a, up) == grid.turned(b, up)) == (a == b) }
    }
  }

  turning_keeps_placements(position.group, up)
  prove every pushed: Cell {
    if may_follow(up, pushed, position.gap) {
      turned.next(grid.turned(pushed, up)) is some(next)
        and distances.slides[next.index()] == distances.entry_after(position, pushed)
    }
  } by {
    turning_keeps_slides(position, pushed, up)
  }

  prove every pushed: Cell {
    if turned.next(pushed) is some(next) {
      may_follow(up, grid.turned_back(pushed, up), position.gap)
        and distances.slides[next.index()]
          == distances.entry_after(position, grid.turned_back(pushed, up))
    }
  } by {
    turning_keeps_slides(position, grid.turned_back(pushed, up), up)
  }
}

// Second, the nearest group's entry is the distance of the picture.

// A cell that has the pattern, and isn't `a` or `b`.
spec fn spare_tile(tray: Tray, pattern: Pattern, a: Cell, b: Cell) -> Cell {
  claim result != a and result != b and tray.cells[result] == pattern

  rest = tray.cells[..].with_item_at(a, none).with_item_at(b, none)
  prove rest.count(tile => tile == pattern) > 0
  rest.find_where(tile => tile == pattern) else 0
}

proof fn nearest_is_reached(distances: Distances, picture: Picture, tray: Tray, up: Direction) {
  claim distances.nearest_group(picture, tray, up) < unreached
  claim (distances.nearest_group(picture, tray, up) == 0) == picture.is_in(tray)

  first = spare_tile(tray, picture.first, tray.gap, tray.gap)
  corner = spare_tile(tray, picture.corner, first, first)
  last = spare_tile(tray, picture.last, first, corner)
  prove has_tiles(tray, Group { first, corner, last }, picture)
  prove every group: Group {
    if has_tiles(tray, group, picture) {
      (distances.entry(tray.gap, group, up) < unreached)
          == Position { gap: tray.gap, group }.is_possible()
        and (distances.entry(tray.gap, group, up) == 0) == is_placement(group)
    }
  } by {
    entry_is_right(distances, Position { gap: tray.gap, group }, up)
  }
}

proof fn sliding_back_returns_a_tile(cell: Cell, pushed: Cell, gap: Cell) {
  require grid.direction(pushed, gap) is not none and cell != pushed
  claim grid.carried(cell, gap, pushed) != gap
  claim grid.carried(grid.carried(cell, gap, pushed), pushed, gap) == cell
}

proof fn no_slide_gains_two(
  distances: Distances,
  picture: Picture,
  tray: Tray,
  up: Direction,
  pushed: Cell,
) {
  require tray.allows(pushed) and may_follow(up, pushed, tray.gap)
  claim distances.to(picture, tray.after(pushed)) + 1 >= distances.nearest_group(picture, tray, up)

  next = tray.after(pushed)
  nearest_is_reached(distances, picture, tray, up)
  if next.last_slide is some(way) {
    prove every group: Group {
      if has_tiles(next, group, picture) {
        distances.entry(pushed, group, way) + 1 >= distances.nearest_group(picture, tray, up)
      }
    } by {
      earlier = Position { gap: pushed, group }.after(tray.gap)
      sliding_back_returns_a_tile(group.first, pushed, tray.gap)
      sliding_back_returns_a_tile(group.corner, pushed, tray.gap)
      sliding_back_returns_a_tile(group.last, pushed, tray.gap)
      prove earlier.after(pushed).group == group
      prove has_tiles(tray, earlier.group, picture)
      prove distances.entry_after(earlier, pushed) == distances.entry(pushed, group, way)
      entry_is_right(distances, earlier, up)
      entry_is_right(distances, Position { gap: pushed, group }, way)
    }
  }
}

proof fn some_slide_gains_one(distances: Distances, picture: Picture, tray: Tray, up: Direction) {
  require (tray.last_slide is none or tray.last_slide == up) and not picture.is_in(tray)
  claim any pushed: Cell {
    tray.allows(pushed)
      and distances.to(picture, tray.after(pushed)) < distances.nearest_group(picture, tray, up)
  }

  nearest = distances.nearest_group(picture, tray, up)
  nearest_is_reached(distances, picture, tray, up)
  prove every group: Group {
    if has_tiles(tray, group, picture) and distances.entry(tray.gap, group, up) == nearest {
      any pushed: Cell {
        tray.allows(pushed) and distances.to(picture, tray.after(pushed)) < nearest
      }
    }
  } by {
    position = Position { gap: tray.gap, group }
    entry_is_right(distances, position, up)
    prove every pushed: Cell {
      if may_follow(up, pushed, tray.gap) {
        tray.allows(pushed)
          and distances.to(picture, tray.after(pushed)) <= distances.entry_after(position, pushed)
      }
    }
  }
}

pub proof fn distance_follows_slides(distances: Distances, picture: Picture, tray: Tray) {
  spec distance = distances.to(picture, tray)
  claim distance >= 0 and (distance == 0) == picture.is_in(tray)
  claim every slide: Cell {
    if tray.allows(slide) { distances.to(picture, tray.after(slide)) >= distance - 1 }
  }

  claim if distance > 0 {
    any slide: Cell {
      tray.allows(slide) and distances.to(picture, tray.after(slide)) < distance
    }
  }

  one = tray.last_slide else :up
  other = tray.last_slide else :down
  nearest_is_reached(distances, picture, tray, one)
  nearest_is_reached(distances, picture, tray, other)
  prove every slide: Cell {
    if tray.allows(slide) { distances.to(picture, tray.after(slide)) >= distance - 1 }
  } by {
    no_slide_gains_two(
      distances,
      picture,
      tray,
      if may_follow(one, slide, tray.gap) { one } else { other },
      slide,
    )
  }

  if distance > 0 {
    some_slide_gains_one(distances, picture, tray, one)
    some_slide_gains_one(distances, picture, tray, other)
  }
}
