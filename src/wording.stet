// The sentences that a session says. Hints, reviews and trials word their own.
import ./computer { Level }
import ./game { FlipRefusal, Game, Outcome, Player, pictures_to_win, slides_per_game }
import ./grid { Cell, Direction }
import ./view

pub const flipped = "You flip your picture."
pub const took_back_flip = "Took back your flip."
pub const too_far_back = "You can't go back that far."

pub fn title(level: Level, seed: u64) -> Text {
  "Two Pictures, One Gap (level {level.name}, seed {seed})"
}

pub fn help() -> List<Text> {
  [
    "Make your picture appear anywhere in the tray, turned any way but not mirrored.",
    "It counts no matter who slid, and you get a new one. The first to make {pictures_to_win} wins,",
    "or whoever is ahead after {slides_per_game / 2} turns each.",
    "",
    "  c2     push that tile, and those in front of it, into the gap",
    "         (but never back against the previous slide)",
    "  flip   turn your picture into its mirror image, once a game",
    "  hint   say how far the pictures are, and the second time, suggest a slide",
    "  try    show where slides would lead, as in try c2 c5",
    "  back   take back your last turn, or several, as in back 3",
    "  review list your turns, and say what you missed",
    "  show   draw the tray again",
    "  help   print these rules",
    "  quit   leave the game",
  ]
}

pub fn prompt(game: Game) -> Text {
  if game.outcome() is not none { return "The game is over. Type review, back or quit." }

  turns = game.slides_left.ceil_div(2).with_noun("turn", "turns")
  "Your slide ({turns} left): {view.list_slides(game.tray.slides())}"
}

pub fn slide_made(mover: Player, pushed: Cell, way: Direction) -> Text {
  who = if mover == :human { "You push" } else { "The computer pushes" }
  "{who} {grid.name(pushed)} {way.name}."
}

pub fn picture_made(player: Player) -> Text { "{view.possessive(player)} picture is made!" }

pub fn flip_refused(refusal: FlipRefusal) -> Text {
  "You can't flip your picture: {reason(refusal)}."
}

pub fn took_back(turns: Int) -> Text { "Took back {turns.with_noun("turn", "turns")}." }

pub fn ending(game: Game, outcome: Outcome, turns_taken_back: Int) -> List<Text> {
  line = "{verdict(outcome)} {summary(game, turns_taken_back)}"
  if game.slides_left == 0 { ["That was the last slide.", line] } else { [line] }
}

pub fn farewell(game: Game, turns_taken_back: Int) -> Text {
  "You left the game. {summary(game, turns_taken_back)}"
}

fn summary(game: Game, turns_taken_back: Int) -> Text {
  score = "The score is you {game.human.score}, computer {game.computer.score}."
  if turns_taken_back == 0 { score } else { "{score} Turns taken back: {turns_taken_back}." }
}

table verdict(outcome: Outcome) -> Str {
  :won(:human)    => "You win!"
  :won(:computer) => "The computer wins."
  :drawn          => "It's a draw."
}

table reason(refusal: FlipRefusal) -> Str {
  :used          => "you've used your flip"
  :ends_match    => "it would be the same"
  :same_as_rival => "it would be the same as the computer's"
  :already_shown => "the tray already shows its mirror image"
}
