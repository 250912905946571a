// Looks ahead for slides that bring one picture closer and spoil the other.
import ./distances { Distances }
import ./game { Game }
import ./grid { Cell }
import ./picture { Picture }
import ./tray { Tray }

// A finished picture outweighs any lead in distance.
const picture_value = 100
const beyond_any_value = 1000

// A position as the player to move sees it. It leaves out the pictures that are yet to be dealt, so
// that a search can't peek at them.
pub data Turn { tray: Tray, own: Picture, rival: Picture }

pub fn Turn.new(game: Game) -> Turn {
  claim if game.to_move == :computer {
    result == Turn { tray: game.tray, own: game.computer.picture, rival: game.human.picture }
  } else {
    result == Turn { tray: game.tray, own: game.human.picture, rival: game.computer.picture }
  }

  own = game.hand(game.to_move).picture
  rival = game.hand(game.to_move.rival()).picture
  Turn { tray: game.tray, own, rival }
}

// How good a slide is for its player, if both play their best for `depth` slides, this one
// included.
pub fn value(turn: Turn, pushed: Cell, depth: Int, distances: Distances) -> Int {
  proved require turn.tray.allows(pushed)

  value_between(turn, pushed, depth, distances, -beyond_any_value, beyond_any_value)
}

// Alpha-beta search: the result is exact only if it's strictly between `low` and `high`.
fn value_between(
  turn: Turn,
  pushed: Cell,
  depth: Int,
  distances: Distances,
  low: Int,
  high: Int,
) -> Int {
  proved require turn.tray.allows(pushed)

  tray = turn.tray.after(pushed)
  own_is_made = turn.own.is_in(tray)
  rival_is_made = turn.rival.is_in(tray)

  // Nobody knows the next picture, so the line ends here. Adding the depth favors earlier points.
  if own_is_made or rival_is_made {
    return (Int(own_is_made) - Int(rival_is_made)) * (picture_value + depth)
  }

  if depth <= 1 {
    return distances.to(turn.rival, tray) - distances.to(turn.own, tray)
  }

  next = Turn { tray, own: turn.rival, rival: turn.own }
  var worst = high
  for reply in tray.slides() {
    worst = min(worst, -value_between(next, reply, depth - 1, distances, -worst, -low))
    if worst <= low { break }
  }

  worst
}
