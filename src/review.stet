// Lists the player's turns, and says what each of them missed.
import ./distances { Distances }
import ./game { Game }
import ./grid { Cell }
import ./judge { Fault }
import ./view

// `start` is the game as the turn began. `before` is the one that the slide was made in, so it
// comes after any flip. There's no reply if the player's slide ended the game.
pub data PlayedTurn { start: Game, before: Game, slide: Cell, reply: Cell?, after: Game }
  where before.outcome() is none and before.to_move == :human and before.tray.allows(slide)

pub fn PlayedTurn.has_flip(self) -> Bool { @before.has_flipped_since(@start) }

pub fn describe(turns: [PlayedTurn], distances: Distances) -> List<Text> {
  if turns.is_empty() { return ["No turns yet."] }

  var lines = List<Text>()
  for index, turn in turns { lines.push("{index + 1}. {describe_turn(turn, distances)}") }

  lines
}

fn describe_turn(turn: PlayedTurn, distances: Distances) -> Text {
  var line = if turn.has_flip() { "flip " } else { "" }
  line.add(grid.name(turn.slide))
  if turn.reply is some(reply) { line.add(" {grid.name(reply)}") }
  line.add(" ({turn.after.human.score}-{turn.after.computer.score})")
  if judge.fault(turn.before, turn.slide, distances) is some(fault) {
    better = judge.best_slides(turn.before)
    line.add(" {note(fault)} Better: {view.list_slides(better)}")
  }

  line
}

table note(fault: Fault) -> Str {
  :missed_point => "Missed a point."
  :gave_point   => "Gave away a point."
  :missed_block => "Missed a block."
  :trapped      => "Walked into a trap."
}
