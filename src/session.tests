import ./game { Hand }
import ./samples { advised_in }
import ./tray { Tray }

// The helpers in this file serve history.tests too.
fn start(seed: u64, first: Player = :human, level: Level = :easy) -> Session {
  var session = Session.new(seed, level, first, :plain)
  _ = session.take_output()
  session
}

fn Session.ask(edit self, line: Str) -> List<Text> {
  @respond(line)
  @take_output()
}

// A game with every kind of mistake, in which the player's sixth slide loses 0-3.
fn lost_game() -> Session {
  var session = start(94, level: :normal)
  for line in ["a1", "e4", "d5", "b4", "d3", "a4"] { _ = session.ask(line) }

  session
}

const first_prompt = "Your slide (30 turns left): a1 b1 c2 c3 c4 c5 d1 e1"
const last_prompt = "The game is over. Type review, back or quit."

test "a line that isn't a legal slide gets its reason, and costs no turn" {
  var session = start(1)
  tray = session.game.tray
  for (line, reply) in [
    ("c1", "You can't push c1: that's the gap."),
    ("a5", "You can't push a5: it isn't in the gap's row or column."),
    ("f1", "That isn't a tile or a command. Name a tile, as in c2, or type help."),
  ] {
    expect session.ask(line) == [reply, first_prompt]
    expect session.game.tray == tray
  }
}

test "the computer replies to a slide, and its reply can't be undone" {
  var session = start(1)
  reply = session.ask(" A1 ")
  expect reply[0] == "You push a1 right." and reply[1].starts_with("The computer pushes a")
  expect session.ask("a1")[0] == "You can't push a1: that would go back against the previous slide."
}

test "the computer plays at the level that was chosen" {
  var first_slides = Set<List<Cell>>()
  for level in Level.all {
    var slides = List<Cell>()
    for seed in 0..8 {
      session = Session.new(u64(seed), level, :computer, :plain)
      game = Game.new(random.stream(u64(seed), 0), :computer, session.distances)
      var rng = random.stream(u64(seed), 1)
      expect session.game.tray.gap == computer.choose(game, level, session.distances, edit rng)
      slides.push(session.game.tray.gap)
    }

    first_slides.add(slides)
  }

  expect first_slides.size == 3
}

test "a whole game announces each point, and ends as the rules say" {
  var rng = random.new(3), ran_out = 0
  for seed in 0..12 {
    var session = Session.new(u64(seed), :easy, Player.all[seed % 2], :plain)
    var lines = session.take_output()
    while session.game.outcome() is none {
      slide = computer.choose(session.game, :easy, session.distances, edit rng)
      lines.append(session.ask(grid.name(slide)))
    }

    mine = lines.count(line => line == "Your picture is made!")
    its = lines.count(line => line == "The computer's picture is made!")
    slides =
      lines.count(line => line.starts_with("You push") or line.starts_with("The computer pushes"))
    ending = if mine > its {
      "You win!"
    } else if its > mine {
      "The computer wins."
    } else {
      "It's a draw."
    }

    expect lines.last_items(2) == ["{ending} The score is you {mine}, computer {its}.", last_prompt]
    expect (max(mine, its) == 3 and slides <= 60) or (max(mine, its) < 3 and slides == 60)
    expect lines.has("That was the last slide.") == (slides == 60)
    ran_out += Int(slides == 60)
  }

  expect 0 < ran_out < 12
}

test "each turn's first hint is only a nudge, and hints don't change the game" {
  var session = start(1), unaided = start(1)
  expect session.ask("hint")[0] == "Your picture is 2 slides away, and the computer's is 2."
  advice = session.ask("hint")
  expect advice[0].starts_with("Try ")
  expect session.ask("hint") == advice
  expect session.ask("a1") == unaided.ask("a1")
  expect session.ask("hint")[0].starts_with("Your picture is ")
}

// All of a game but the pictures that are yet to be dealt.
fn visible(game: Game) -> (Tray, Hand, Hand, Player, Int) {
  (game.tray, game.human, game.computer, game.to_move, game.slides_left)
}

// What the player should be told of a slide. This makes it in a game of the test's own.
fn tell_slide(edit game: Game, pushed: Cell, distances: Distances) -> List<Text> {
  before = game
  game.play(pushed, distances)
  gap = before.tray.gap
  way = if pushed % 5 == gap % 5 {
    if gap < pushed { "up" } else { "down" }
  } else {
    if gap < pushed { "left" } else { "right" }
  }

  who = if before.to_move == :human { "You push" } else { "The computer pushes" }
  var lines: List<Text> = ["{who} {grid.name(pushed)} {way}."]
  for (picture, owner) in [
    (before.human.picture, "Your"),
    (before.computer.picture, "The computer's"),
  ] {
    if picture.is_in(game.tray) {
      lines.append(view.draw_tray(game.tray, picture.cells_in(game.tray), :plain))
      lines.push("{owner} picture is made!")
    }
  }

  lines
}

test "each slide is told, with brackets around any picture that it made" {
  var rng = random.new(3), made = Set<(Bool, Bool)>()
  for seed in 0..100 {
    var session = start(u64(seed))
    var game = copy session.game
    var computer_rng = copy session.computer_rng
    distances = Distances.new()
    while session.game.outcome() is none {
      before = game
      slide = computer.choose(game, :easy, distances, edit rng)
      var told = tell_slide(edit game, slide, distances)
      made.add((game.human != before.human, game.computer != before.computer))
      if game.outcome() is none {
        reply = computer.choose(game, :easy, distances, edit computer_rng)
        told.append(tell_slide(edit game, reply, distances))
      }

      if game.outcome() is none { told.append(view.draw_game(game, :plain)) }

      lines = session.ask(grid.name(slide)).filter(line => line != "")
      expect lines.first_items(told.size) == told
      expect visible(session.game) == visible(game)
    }
  }

  expect made.has((true, false)) and made.has((true, true))
}

type Aside =
  | hint
  | short_hint
  | help
  | short_help
  | show
  | empty
  | junk
  | review
  | tile(Cell)
  | trial(Cell, Cell)

type Asides = List<Aside> where it.size <= 8

test "nothing but a legal slide changes the game, or the computer's reply" (
  seed: u64,
  asides: Asides,
) {
  first = each(Player.all)
  var session = start(seed, first), undisturbed = start(seed, first)
  tray = session.game.tray
  for aside in asides {
    line: Text = match aside {
      :hint => "Hint"
      :short_hint => "h"
      :help => " help"
      :short_help => "?"
      :show => "SHOW"
      :empty => ""
      :review => "review"
      :junk => "a1 b1"
      :tile(cell) => if tray.allows(cell) { continue } else { grid.name(cell) }
      :trial(mine, its) => "try {grid.name(mine)} {grid.name(its)}"
    }

    expect session.ask(line).last()?.starts_with("Your slide (30 turns left)") == true
    expect visible(session.game) == visible(undisturbed.game)
  }

  slide = grid.name(tray.slides()[0])
  expect session.ask(slide) == undisturbed.ask(slide)
}

test "a short command does what the long one does" {
  (short, long) = each(("h", "hint"), ("?", "help"), ("", "show"), ("q", "quit"))
  var one = start(1), other = start(1)
  expect one.ask(short) == other.ask(long) and one.has_quit == (long == "quit")
}

test "a try that reaches an illegal slide prints only its refusal" {
  var session = start(1)
  for (line, reply) in [
    ("try c3 c1", "You can't push c1: that would go back against the previous slide."),
    ("try c3 C3 c4", "You can't push c3: that's the gap."),
    ("try c3 a1", "You can't push a1: it isn't in the gap's row or column."),
    ("try c3 quit", "That isn't a tile or a command. Name a tile, as in c2, or type help."),
    ("try", "That isn't a tile or a command. Name a tile, as in c2, or type help."),
  ] {
    expect session.ask(line) == [reply, first_prompt]
  }
}

test "after the verdict, anything but review, back and quit only repeats the prompt" {
  var session = lost_game()
  for line in ["", "show", "help", "hint", "a5", "try a5", "try", "back 0", "review 1", "zz"] {
    expect session.ask(line) == [last_prompt]
  }

  expect session.ask("flip") == [last_prompt]
  expect session.ask("review").last_items(2) == ["6. a4 (0-3)", last_prompt]
  expect session.ask("back 7") == ["You can't go back that far.", last_prompt]
  expect session.ask(each("quit", " Q ")).is_empty() and session.has_quit
}

test "a review lists the turns that still stand" {
  var session = lost_game()
  _ = session.ask("back")
  expect session.ask("review") == [
    "1. a1 e1 (0-0)",
    "2. e4 d4 (0-1) Missed a block. Better: e2 e3",
    "3. d5 b5 (0-1) Missed a point. Better: a4",
    "4. b4 d4 (0-1) Walked into a trap. Better: a5 b1 b2 b3",
    "5. d3 a3 (0-2) Gave away a point. Better: d5 e4",
    "Your slide (25 turns left): a1 a2 a4 a5",
  ]

  _ = session.ask("back 4")
  expect session.ask("review") == ["1. a1 e1 (0-0)", "Your slide (29 turns left): e2 e3 e4 e5"]
  _ = session.ask("back")
  expect session.ask("review")[0] == "No turns yet."
}

test "a review faults no slide that a hint advised" {
  var session = start(2, each(Player.all))
  while session.game.outcome() is none {
    _ = session.ask("hint")
    advice = session.ask("hint")
    _ = session.ask(grid.name(advised_in(advice)))
  }

  lines = session.ask("review")
  expect lines.size > 3 and lines[..lines.size - 1].all(line => line.ends_with(")"))
}

// Makes the slide, and returns its line of the review.
fn Session.reviewed(edit self, slide: Str) -> Text {
  _ = @ask(slide)
  lines = @ask("review")
  lines[lines.size - 2]
}

test "a review faults no slide that it listed as better" {
  var tried = 0
  for seed in 0..10 {
    var session = start(u64(seed), Player.all[seed % 2])
    while session.game.outcome() is none {
      slide = grid.name(session.game.tray.slides()[0])
      line = session.reviewed(slide)
      (_, some(better_slides)) = line.cut_text("Better:") else continue
      for better in better_slides.words() {
        _ = session.ask("back")
        expect session.reviewed(better).ends_with(")")
        tried += 1
      }

      _ = session.ask("back")
      expect session.reviewed(slide) == line
    }
  }

  expect tried > 50
}

test "a review lists a flip with its turn's slide, which it judges by the flipped picture" {
  var session = start(5, level: :hard)
  _ = session.ask("flip")
  expect session.ask("review")[0] == "No turns yet."
  expect session.reviewed("b3") == "1. flip b3 b4 (0-0) Missed a point. Better: c5"
  expect session.reviewed("a4").starts_with("2. a4 ")
  _ = session.ask("back 2")
  expect session.reviewed("b3") == "1. b3 b5 (0-0)"
}
