// The conversation with the player: a line goes in, and the lines of the reply come out.
part history, proofs/session

import random
import ./command { Command, TurnCount, read_slide, unknown_message }
import ./computer { Level, is_sound }
import ./distances { Distances }
import ./game { Game, Player }
import ./grid { Cell }
import ./hints
import ./review { PlayedTurn }
import ./search { Turn }
import ./trial
import ./view { Style }
import ./wording

pub type Session {
  game: Game,
  turn_start: Game,  // The game as the player's present turn began, before any flip in it.
  level: Level,
  style: Style,
  distances: Distances,
  computer_rng: random.Rng,
  history: List<Checkpoint> = [],  // There's one for each of the player's turns that still stands.
  turns_taken_back: Int = 0,
  was_nudged: Bool = false,  // The player has had a hint in this position.
  pub readonly has_quit: Bool = false,
  output: List<Text> = [],
}

pub fn Session.new(seed: u64, level: Level, first: Player, style: Style) -> Session {
  claim result.level == level and result.awaits_player() and result.follows_history()

  distances = Distances.new()
  game = Game.new(random.stream(seed, 0), first, distances)
  var session = Session {
    game,
    turn_start: game,
    level,
    style,
    distances,
    computer_rng: random.stream(seed, 1),
  }

  session.say(wording.title(level, seed))
  session.say_apart(wording.help())
  _ = session.advance()
  session
}

// The computer has made any slide that it was due to, so a typed slide is never made for it.
pub spec fn Session.awaits_player(self) -> Bool {
  @game.outcome() is not none or @game.to_move == :human
}

// Returns the lines that haven't been printed yet.
pub fn Session.take_output(edit self) -> List<Text> { replace(edit @output, []) }

pub fn Session.respond(edit self, line: Str) {
  require not @has_quit
  proved require @awaits_player() and @follows_history()
  claim @awaits_player() and @level == old @level
  claim @follows_history() and identical(@state_after(0), (old self).state_after(0))

  typed = Command.parse(line)
  if @game.outcome() is none { @respond_in_play(typed) } else { @respond_after_verdict(typed) }
}

fn Session.respond_in_play(edit self, typed: Command) {
  proved require @game.outcome() is none and @game.to_move == :human
  proved require @follows_history()
  claim @awaits_player()
  claim @follows_history() and identical(@state_after(0), (old self).state_after(0))
  claim typed is :back(_) | :slide(_) | :flip or @has_same_play(old self)

  match typed {
    :quit => @has_quit = true
    :help => @say_apart(wording.help())
    :hint => @say_hint()
    :show => @say_position()
    :review => @say_review()
    :flip => @flip()
    :imagine(words) => @say_trial(words)
    :back(turns) => @go_back(turns)
    :slide(word) => return @play_turn(word)
    :unknown => @say(unknown_message)
  }

  if @has_quit { @say(wording.farewell(@game, @turns_taken_back)) } else { @prompt() }
}

fn Session.respond_after_verdict(edit self, typed: Command) {
  proved require @game.outcome() is not none and @follows_history()
  claim @awaits_player()
  claim @follows_history() and identical(@state_after(0), (old self).state_after(0))
  claim typed is :back(_) or @has_same_play(old self)

  match typed {
    :quit => @has_quit = true
    :review => @say_review()
    :back(turns) => @go_back(turns)
    else => {}
  }

  if not @has_quit { @prompt() }
}

// Lets the computer move if it's its turn, and then begins the player's turn or ends the game.
// Returns any slide that the computer made.
fn Session.advance(edit self) -> Cell? {
  claim before computer.choose(_, level, _, _) { level == old @level }
  claim @awaits_player()

  var reply: Cell? = none
  if @game.outcome() is none and @game.to_move == :computer {
    pushed = computer.choose(@game, @level, @distances, edit @computer_rng)
    @slide(pushed)
    reply = pushed
  }

  @turn_start = @game
  if @game.outcome() is some(outcome) {
    @output.append(wording.ending(@game, outcome, @turns_taken_back))
  } else {
    @say_position()
  }

  @prompt()
  reply
}

// Makes the slide for whoever is to move, and tells what came of it.
fn Session.slide(edit self, pushed: Cell) {
  proved require @game.tray.allows(pushed) and @game.outcome() is none
  proved require @game.to_move == :human or is_sound(Turn.new(@game), pushed)

  before = @game
  @game.play(pushed, @distances)
  @was_nudged = false
  way = @game.tray.last_slide else panic("a slide was just made")
  @say(wording.slide_made(before.to_move, pushed, way))

  for player in Player.all {
    if @game.hand(player).score == before.hand(player).score { continue }
    cells = before.hand(player).picture.cells_in(@game.tray)
    @say_apart(view.draw_tray(@game.tray, cells, @style))
    @say(wording.picture_made(player))
  }
}

fn Session.say_hint(edit self) {
  proved require @game.outcome() is none and @game.to_move == :human

  lines = if @was_nudged { hints.advice(@game, @distances) } else { hints.nudge(@game, @distances) }
  @output.append(lines)
  @was_nudged = true
}

fn Session.say_trial(edit self, words: Str) {
  lines = trial.describe(@game, words, @style) catch refused { return @say(refused.message) }
  @output.append(lines)
}

fn Session.say_review(edit self) {
  @output.append(review.describe(@history.map(checkpoint => checkpoint.turn), @distances))
}

fn Session.say_position(edit self) { @say_apart(view.draw_game(@game, @style)) }

fn Session.prompt(edit self) { @say(wording.prompt(@game)) }

fn Session.say(edit self, take line: Text) { @output.push(line) }

fn Session.say_apart(edit self, take lines: List<Text>) {
  if @output.last() != "" { @say("") }
  @output.append(lines)
  @say("")
}
