// The tray of tiles. Only a legal slide can change one.
import random
import ./grid { Cell, Direction, cell_count, side }

pub type Pattern = mesh | ring | stripes | dots

pub const tiles_per_pattern = 6
const shuffle_slides = 500

pub type Refusal = is_gap | not_in_line | pushes_back

pub type Tray {
  pub readonly cells: [Pattern?; cell_count],
  pub readonly gap: Cell,
  pub readonly last_slide: Direction?,
}
  // There's exactly one gap, and always the same tiles.
  claim every cell in 0..cell_count { (@cells[cell] is none) == (cell == @gap) }
  claim every pattern: Pattern { @cells.count(tile => tile == pattern) == tiles_per_pattern }

// The tray as it comes out of the box.
pub fn Tray.new() -> Tray {
  var cells: [Pattern?; cell_count] = [none; cell_count]
  for cell in 0..cell_count { cells[cell] = boxed_tile(cell) }
  Tray { cells, gap: 12, last_slide: none }
}

table boxed_tile(cell: Cell) -> Pattern? {
  0..=5   => :mesh
  6..=11  => :ring
  12      => none
  13..=18 => :stripes
  else    => :dots
}

pub fn Tray.shuffled(edit rng: random.Rng) -> Tray {
  var tray = Tray.new()
  for _ in 0..shuffle_slides {
    slides = tray.slides()
    tray = tray.after(slides[rng.below(slides.size)])
  }

  Tray { ..tray, last_slide: none }
}

// A slide is named by the tile that's pushed. Those between it and the gap move along with it.
pub fn Tray.refusal(self, pushed: Cell) -> Refusal? {
  if pushed == @gap { return :is_gap }
  way = grid.direction(pushed, @gap) else return :not_in_line
  if @last_slide is some(last) and way.is_opposite(last) { :pushes_back } else { none }
}

pub fn Tray.allows(self, pushed: Cell) -> Bool { @refusal(pushed) is none }

pub fn Tray.slides(self) -> List<Cell> {
  claim every cell: Cell { result.has(cell) == @allows(cell) }
  claim result.size > 0

  var slides = List<Cell>()
  for cell in 0..cell_count {
    if @allows(cell) { slides.push(cell) }
  }

  slides
}

pub fn Tray.after(self, pushed: Cell) -> Tray {
  proved require @allows(pushed)
  claim result.gap == pushed and result.last_slide == grid.direction(pushed, @gap)
  claim every cell: Cell {
    cell == @gap or result.cells[grid.carried(cell, pushed, @gap)] == @cells[cell]
  }

  claim never panics

  way = grid.direction(pushed, @gap) else panic("a legal slide is in line with the gap")
  var cells = @cells, gap = @gap
  while gap != pushed {
    invariant gap == pushed or grid.direction(pushed, gap) == way
    invariant gap == @gap or grid.direction(gap, @gap) == way
    invariant every cell: Cell {
      cell == @gap or cells[grid.carried(cell, gap, @gap)] == @cells[cell]
    }

    decreases (gap - pushed).abs()

    cells.swap(gap, gap - way.step)
    gap -= way.step
  }

  Tray { cells, gap, last_slide: way }
}

pub proof fn no_reply_undoes_a_slide(tray: Tray, slide: Cell, reply: Cell) {
  require tray.allows(slide), tray.after(slide).allows(reply)
  claim tray.after(slide).after(reply).cells != tray.cells
}

// The rule against undoing bars no more than it has to: a reply may push any tile in line with the
// gap, except on the side that the last slide's tiles went to.
pub proof fn only_pushing_back_is_barred(tray: Tray, slide: Cell, reply: Cell) {
  require tray.allows(slide)
  claim tray.after(slide).allows(reply)
    == (is_in_line(slide, reply) and bearing(slide, reply) != bearing(slide, tray.gap))
}

pub proof fn any_tile_in_line_may_go_first(tray: Tray, slide: Cell) {
  require tray.last_slide is none
  claim tray.allows(slide) == is_in_line(tray.gap, slide)
}

// Which way `to` lies from `from`, down and across. Each is -1, 0 or 1.
spec fn bearing(from: Cell, to: Cell) -> (Int, Int) {
  ((to / side - from / side).sign(), (to % side - from % side).sign())
}

spec fn is_in_line(from: Cell, to: Cell) -> Bool {
  (down, across) = bearing(from, to)
  (down == 0) != (across == 0)
}
