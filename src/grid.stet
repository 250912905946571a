// The geometry of the tray: its cells, and where a slide takes them.

pub const side = 5
pub const cell_count = side * side

// The position of a row or a column, from the top or the left.
pub type Line = Int where 0 <= it < side

// Cells are numbered row by row, from the top left.
pub type Cell = Int where 0 <= it < cell_count

// The way that tiles travel. `step` is what that adds to the number of a tile's cell.
pub table Direction | step: Int {
  up                | -side
  left              | -1
  down              | side
  right             | 1
}

pub fn Direction.is_opposite(self, other: Direction) -> Bool { @step == -other.step }

pub fn cell_at(row: Line, column: Line) -> Cell { row * side + column }
pub fn row_of(cell: Cell) -> Line { cell / side }
pub fn column_of(cell: Cell) -> Line { cell % side }

// Returns none unless the cells are different ones in the same row or column.
pub fn direction(from: Cell, to: Cell) -> Direction? {
  if from == to { return none }
  if row_of(from) == row_of(to) {
    return if to < from { :left } else { :right }
  }

  if column_of(from) == column_of(to) {
    return if to < from { :up } else { :down }
  }

  none
}

// Where the tile at `cell` ends up when the one at `pushed` is pushed toward the gap.
pub fn carried(cell: Cell, pushed: Cell, gap: Cell) -> Cell {
  way = direction(pushed, gap) else return cell
  is_between = min(pushed, gap) <= cell <= max(pushed, gap)
  if is_between and direction(cell, gap) == way { cell + way.step } else { cell }
}

// Where a cell goes when the whole tray is turned so that `way` points up.
pub fn turned(cell: Cell, way: Direction) -> Cell {
  row = row_of(cell)
  column = column_of(cell)
  match way {
    :up => cell
    :left => cell_at(column, side - 1 - row)
    :down => cell_at(side - 1 - row, side - 1 - column)
    :right => cell_at(side - 1 - column, row)
  }
}

pub spec fn turned_back(cell: Cell, way: Direction) -> Cell {
  claim turned(result, way) == cell

  turned(cell, if way is :left { :right } else if way is :right { :left } else { way })
}

pub fn column_name(column: Line) -> Char { Char(u8('a') + u8(column)) }

// A name such as "c2", which is the third column of the second row.
pub fn name(cell: Cell) -> Text { "{column_name(column_of(cell))}{row_of(cell) + 1}" }

pub fn from_name(text: Str) -> Cell? {
  for cell in 0..cell_count {
    if name(cell) == text { return cell }
  }

  none
}
