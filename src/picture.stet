// The pictures that players try to make: three tiles around a corner, any way up.
part proofs/picture

import ./grid { Cell, cell_at, side }
import ./tray { Pattern, Tray }

// Three of the four tiles of a small square, in clockwise order. Turning a picture keeps that
// order, and mirroring it doesn't.
pub data Picture { first: Pattern, corner: Pattern, last: Pattern }

pub fn Picture.mirrored(self) -> Picture { Picture { first: @last, corner: @corner, last: @first } }

// The cells of three tiles that are meant for a picture, which needn't be together yet.
pub data Group { first: Cell, corner: Cell, last: Cell }

pub fn Group.cells(self) -> [Cell; 3] { [@first, @corner, @last] }

pub fn Group.map(self, move: fn(Cell) -> Cell) -> Group {
  Group { first: move(@first), corner: move(@corner), last: move(@last) }
}

pub const all_pictures = list_pictures()

// Every group whose cells are arranged as a picture's are.
pub const placements = list_placements()

fn list_pictures() -> List<Picture> {
  var pictures = List<Picture>()
  for first in Pattern.all {
    for corner in Pattern.all {
      for last in Pattern.all { pictures.push(Picture { first, corner, last }) }
    }
  }

  pictures
}

fn list_placements() -> List<Group> {
  var groups = List<Group>()
  for row in 0..side - 1 {
    for column in 0..side - 1 {
      square = [
        cell_at(row, column),
        cell_at(row, column + 1),
        cell_at(row + 1, column + 1),
        cell_at(row + 1, column),
      ]
      for at in 0..4 {
        groups.push(Group {
          first: square[at],
          corner: square[(at + 1) % 4],
          last: square[(at + 2) % 4],
        })
      }
    }
  }

  groups
}

fn Picture.is_at(self, tray: Tray, group: Group) -> Bool {
  tray.cells[group.first] == @first
    and tray.cells[group.corner] == @corner
    and tray.cells[group.last] == @last
}

// The cells lie as a picture's do: the first is beside the corner, and the last is where a quarter
// turn around the corner takes it, as it takes the cell below to the cell on the right.
pub fn is_placement(group: Group) -> Bool {
  down = group.first / side - group.corner / side
  across = group.first % side - group.corner % side
  down.abs() + across.abs() == 1
    and group.last / side == group.corner / side - across
    and group.last % side == group.corner % side + down
}

// The group's tiles have the picture's patterns, wherever they lie.
pub spec fn has_tiles(tray: Tray, group: Group, picture: Picture) -> Bool {
  tray.cells[group.first] == picture.first
    and tray.cells[group.corner] == picture.corner
    and tray.cells[group.last] == picture.last
}

pub fn Picture.is_in(self, tray: Tray) -> Bool {
  claim result == any group: Group { is_placement(group) and has_tiles(tray, group, self) }

  proof placements_are_right()
  placements.any(group => @is_at(tray, group))
}

pub proof fn placements_are_right() {
  claim every group: Group { placements.has(group) == is_placement(group) }
}

// The cells that show this picture, wherever it appears.
pub fn Picture.cells_in(self, tray: Tray) -> List<Cell> {
  claim every cell: Cell {
    result.has(cell) == any group: Group {
      is_placement(group) and has_tiles(tray, group, self) and group.cells().has(cell)
    }
  }

  proof placements_are_right()
  var cells = List<Cell>()
  for at, group in placements {
    invariant every cell: Cell {
      cells.has(cell)
        == any seen in placements[..at] { has_tiles(tray, seen, self) and seen.cells().has(cell) }
    }

    if @is_at(tray, group) { cells.extend(group.cells()) }
  }

  cells
}

// There are as many pictures as placements, and the gap leaves at least three placements empty. So
// some picture is absent, even without the one that the other player holds.
pub proof fn some_picture_is_free(tray: Tray, taken: Picture?) {
  claim any picture in all_pictures { picture != taken and not picture.is_in(tray) }

  gap_breaks_three_placements(tray.gap)
  whole = placements_without(tray.gap)
  unavailable = whole.map(group => picture_at(tray, group)) + [taken]
  placements_are_right()
  prove every group: Group {
    if is_placement(group) and picture_at(tray, group) is not none {
      unavailable.has(picture_at(tray, group))
    }
  } by {
    prove whole.has(group)
  }

  prove every picture: Picture {
    if picture.is_in(tray) { unavailable.has(picture) }
  }

  if every picture in all_pictures { unavailable.has(picture) } {
    pigeonhole(all_pictures, picture => some(picture), unavailable)
  }
}

pub proof fn no_picture_is_left_out() {
  claim every picture: Picture { all_pictures.has(picture) }
}
