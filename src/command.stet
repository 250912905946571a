// Works out what a typed line asks for.
import ./grid { Cell }
import ./tray { Refusal, Tray }

pub const unknown_message = "That isn't a tile or a command. Name a tile, as in c2, or type help."

pub type TurnCount = Int where it >= 1

// A slide's words aren't checked here, since that takes a tray.
pub type Command =
  | quit
  | help
  | hint
  | show
  | review
  | flip
  | imagine(words: Text)
  | back(turns: TurnCount)
  | slide(word: Text)
  | unknown

pub fn Command.parse(line: Str) -> Command {
  text = line.trim().lower_ascii()
  verb = text.words().first() else ""
  rest = text[verb.size..].trim()
  match (verb, rest) {
    ("quit" | "q", "") => :quit
    ("help" | "?", "") => :help
    ("hint" | "h", "") => :hint
    ("show" | "", "") => :show
    ("review", "") => :review
    ("flip", "") => :flip
    ("try", _) => if rest.is_empty() { :unknown } else { :imagine(rest) }
    ("back", "") => :back(1)
    ("back", _) => if parse_count(rest) is some(turns) { :back(turns) } else { :unknown }
    (_, "") => :slide(verb)
    else => :unknown
  }
}

// A number that's too large to hold is still a count, and more turns than any game has.
fn parse_count(digits: Str) -> TurnCount? { TurnCount.of(try digits.parse_size_clamped()) }

pub data Refused { message: Text }

pub fn read_slide(word: Str, tray: Tray) -> Cell {
  claim if succeeds { tray.allows(result) }

  pushed = grid.from_name(word) else fail Refused { message: unknown_message }
  if tray.refusal(pushed) is some(refusal) {
    fail Refused { message: "You can't push {word}: {reason(refusal)}." }
  }

  pushed
}

table reason(refusal: Refusal) -> Str {
  :is_gap      => "that's the gap"
  :not_in_line => "it isn't in the gap's row or column"
  :pushes_back => "that would go back against the previous slide"
}
