// How many slides it takes to make a picture, if nobody interferes.
//
// That depends only on the gap, the last slide and the cells of the three tiles that are used, so
// one table serves every picture. Pictures count any way up, so the table only holds trays whose
// last slide went up, and the others are turned to match.
part proofs/distances

import ./grid { Cell, Direction, cell_count }
import ./picture { Group, Picture, has_tiles, is_placement, placements }
import ./tray { Pattern, Tray, tiles_per_pattern }

const table_size = cell_count * cell_count * cell_count * cell_count

// This is larger than any real distance. It stays in the entries where two things share a cell.
const unreached: u8 = 255

pub type Distances { slides: List<u8> } where slides.size == table_size
  claim every position: Position { is_right_at(@slides, position) }

// The build fills the table and checks it, so a wrong one can't be built. These are two constants
// because one may take only a billion steps, and together they take more.
const searched = search_backward()
const precomputed: Distances = checked(searched)

pub fn Distances.new() -> Distances { precomputed }

data Position { gap: Cell, group: Group }

fn Position.index(self) -> Int {
  ((@gap * cell_count + @group.first) * cell_count + @group.corner) * cell_count + @group.last
}

fn Position.turned(self, way: Direction) -> Position {
  Position { gap: grid.turned(@gap, way), group: @group.map(cell => grid.turned(cell, way)) }
}

fn Position.after(self, pushed: Cell) -> Position {
  Position { gap: pushed, group: @group.map(cell => grid.carried(cell, pushed, @gap)) }
}

fn Position.is_possible(self) -> Bool {
  Group { first, corner, last } = @group
  first != corner and first != last and corner != last and not @group.cells().has(@gap)
}

// The table's position after a slide, or none if that slide can't follow one that went up.
fn Position.next(self, pushed: Cell) -> Position? {
  way = try grid.direction(pushed, @gap)
  if way == :down { none } else { @after(pushed).turned(way) }
}

// A finished picture is no slides away, and any other is one more than after the best slide.
spec fn is_right_at(slides: [u8], position: Position) -> Bool {
  opaque
  if slides.size != table_size { return false }
  distance = slides[position.index()]
  if not position.is_possible() { return distance == unreached }
  if is_placement(position.group) { return distance == 0 }
  distance < unreached
    and (any pushed: Cell {
      position.next(pushed) is some(next) and slides[next.index()] + 1 == distance
    })
    and every pushed: Cell {
      if position.next(pushed) is some(next) { slides[next.index()] + 1 >= distance }
    }
}

fn passes_check(slides: [u8], position: Position) -> Bool {
  require slides.size == table_size
  claim result == is_right_at(slides, position)

  distance = slides[position.index()]
  if not position.is_possible() { return distance == unreached }
  if is_placement(position.group) { return distance == 0 }
  var has_best_slide = false
  for pushed in 0..cell_count {
    next = position.next(pushed) else continue
    by_this_slide = Int(slides[next.index()]) + 1
    if by_this_slide < distance { return false }
    if by_this_slide == distance { has_best_slide = true }
  }

  distance < unreached and has_best_slide
}

fn Position.at(index: Int) -> Position {
  require 0 <= index < table_size

  Position {
    gap: index / cell_count / cell_count / cell_count,
    group: Group {
      first: index / cell_count / cell_count % cell_count,
      corner: index / cell_count % cell_count,
      last: index % cell_count,
    },
  }
}

fn checked(take slides: List<u8>) -> Distances {
  require slides.size == table_size

  for index in 0..table_size {
    invariant every position: Position {
      if position.index() < index { is_right_at(slides, position) }
    }

    if not passes_check(slides, Position.at(index)) { panic("the distance table is wrong") }
  }

  Distances { slides }
}

fn finished_positions() -> List<Position> {
  var positions = List<Position>()
  for group in placements {
    for gap in 0..cell_count {
      if not group.cells().has(gap) { positions.push(Position { gap, group }) }
    }
  }

  positions
}

// Searches breadth first, backward from the finished pictures.
fn search_backward() -> List<u8> {
  var slides = List.filled(table_size, unreached), queue = Deque<Position>()
  for position in finished_positions() {
    slides[position.index()] = 0
    queue.push_back(position)
  }

  while queue.pop_front() is some(position) {
    distance = slides[position.index()] + 1

    // The tiles went up, so the gap came from above.
    for row in 0..grid.row_of(position.gap) {
      undone = position.after(grid.cell_at(row, grid.column_of(position.gap)))
      for earlier_slide in Direction.all {
        if earlier_slide.is_opposite(:up) { continue }
        earlier = undone.turned(earlier_slide)
        if slides[earlier.index()] == unreached {
          slides[earlier.index()] = distance
          queue.push_back(earlier)
        }
      }
    }
  }

  slides
}

// Some `slides` legal slides, or fewer, make the picture.
pub spec fn is_within(slides: Int, picture: Picture, tray: Tray) -> Bool {
  decreases max(slides, 0)

  (slides >= 0 and picture.is_in(tray))
    or (slides > 0 and any slide: Cell {
      tray.allows(slide) and is_within(slides - 1, picture, tray.after(slide))
    })
}

pub proof fn every_picture_can_be_made(picture: Picture, tray: Tray) {
  claim any slides: Int { is_within(slides, picture, tray) }

  distance_is_fewest_slides(precomputed, picture, tray, precomputed.to(picture, tray))
}

pub proof fn distance_is_fewest_slides(
  distances: Distances,
  picture: Picture,
  tray: Tray,
  slides: Int,
) {
  claim (distances.to(picture, tray) <= slides) == is_within(slides, picture, tray)
  decreases max(slides, 0)

  distance_follows_slides(distances, picture, tray)
  if slides > 0 {
    prove every slide: Cell {
      if tray.allows(slide) {
        (distances.to(picture, tray.after(slide)) <= slides - 1)
          == is_within(slides - 1, picture, tray.after(slide))
      }
    } by {
      distance_is_fewest_slides(distances, picture, tray.after(slide), slides - 1)
    }
  }
}

// The fewest legal slides after which the tray shows the picture.
pub fn Distances.to(self, picture: Picture, tray: Tray) -> Int {
  claim never panics

  match tray.last_slide {
    some(way) => @nearest_group(picture, tray, way)
    // Any first slide is legal after one of these two.
    none => min(@nearest_group(picture, tray, :up), @nearest_group(picture, tray, :down))
  }
}

// How far these three tiles are from making a picture.
spec fn Distances.entry(self, gap: Cell, group: Group, last_slide: Direction) -> u8 {
  @slides[Position { gap, group }.turned(last_slide).index()]
}

fn Distances.nearest_group(self, picture: Picture, tray: Tray, last_slide: Direction) -> u8 {
  claim never panics
  claim every group: Group {
    if has_tiles(tray, group, picture) { result <= @entry(tray.gap, group, last_slide) }
  }

  claim is_entry_or_unreached(result, self, picture, tray, last_slide)

  gap = grid.turned(tray.gap, last_slide)
  corners = turned_cells(tray, picture.corner, last_slide)
  lasts = turned_cells(tray, picture.last, last_slide)
  firsts = turned_cells(tray, picture.first, last_slide)
  var nearest = unreached
  for i, first in firsts {
    invariant is_lower_bound(nearest, self, gap, firsts[..i], corners, lasts)

    spec before_first = nearest

    for j, corner in corners {
      // The answer so far belongs to some real group, so it's never too small.
      invariant is_entry_or_unreached(nearest, self, picture, tray, last_slide)
      invariant nearest <= before_first
      invariant is_lower_bound(nearest, self, gap, [first], corners[..j], lasts)

      spec before_corner = nearest

      for k, last in lasts {
        invariant nearest <= before_corner
        invariant is_lower_bound(nearest, self, gap, [first], [corner], lasts[..k])

        position = Position { gap, group: Group { first, corner, last } }
        nearest = min(nearest, @slides[position.index()])
        spec group = position.group.map(cell => grid.turned_back(cell, last_slide))
        prove has_tiles(tray, group, picture)
      }
    }
  }

  nearest
}

fn turned_cells(tray: Tray, pattern: Pattern, way: Direction) -> [Cell; tiles_per_pattern] {
  claim never panics
  claim every cell: Cell {
    if tray.cells[cell] == pattern { result.has(grid.turned(cell, way)) }
  }

  claim every cell in result { tray.cells[grid.turned_back(cell, way)] == pattern }

  var cells: [Cell; tiles_per_pattern] = [0; tiles_per_pattern], found = 0
  for cell in 0..cell_count {
    invariant found == tray.cells[..cell].count(tile => tile == pattern)
    invariant every seen in 0..cell {
      if tray.cells[seen] == pattern { cells[..found].has(grid.turned(seen, way)) }
    }

    invariant every kept in cells[..found] { tray.cells[grid.turned_back(kept, way)] == pattern }

    if tray.cells[cell] == pattern {
      cells[found] = grid.turned(cell, way)
      found += 1
    }
  }

  cells
}

// One of the shortest ways to make the picture.
pub fn Distances.route(self, picture: Picture, start: Tray) -> List<Cell> {
  claim after_all(start, result) is some(end) and picture.is_in(end)
  claim result.size == @to(picture, start)
  claim never panics

  proof distance_follows_slides(self, picture, start)
  var route = List<Cell>(), tray = start
  for remaining in reverse 0..@to(picture, start) {
    invariant after_all(start, route) == tray and @to(picture, tray) == remaining

    proof distance_follows_slides(self, picture, tray)

    slides = tray.slides()
    slide = slides.first_where(slide => @to(picture, tray.after(slide)) == remaining)
      else panic("some slide leads closer to the picture")
    route.push(slide)
    tray = tray.after(slide)
  }

  proof distance_follows_slides(self, picture, tray)
  route
}

// The tray after these slides, or none if one of them isn't legal.
pub spec fn after_all(start: Tray, slides: [Cell]) -> Tray? {
  last = slides.last() else return start
  tray = try after_all(start, slides[..slides.size - 1])
  if tray.allows(last) { tray.after(last) } else { none }
}
