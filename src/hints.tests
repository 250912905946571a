import ./game { Player }
import ./grid { Cell }
import ./samples { advised_in, drawable_turns, game_after, sample_turns }

test "following the advice beats the easy computer, and its promises come true" {
  distances = Distances.new()
  var game = Game.new(random.new(2), :human, distances), rng = random.new(2)
  while game.outcome() is none {
    before = game
    is_close = nudge(game, distances)[0].starts_with("Your picture is 1 slide away")
    lines = advice(game, distances)
    game.play(advised_in(lines), distances)
    expect is_close == (game.human.score > before.human.score)
    expect is_close == lines[0].contains("It makes your picture")

    if game.outcome() is none {
      game.play(computer.choose(game, :easy, distances, edit rng), distances)
    }

    if lines[0].contains("can't make its picture") { expect game.computer == before.computer }
  }

  expect game.outcome() == :won(:human)
}

test "a nudge gives each player's own distance" {
  distances = Distances.new()
  var unequal = 0
  for game in sample_turns(5, :careful, distances) {
    mine = distances.to(game.human.picture, game.tray)
    its = distances.to(game.computer.picture, game.tray)
    noun = if mine == 1 { "slide" } else { "slides" }
    expect nudge(game, distances)[0]
      == "Your picture is {mine} {noun} away, and the computer's is {its}."
    unequal += Int(mine != its)
  }

  expect unequal > 20
}

// In general a hint strays from the hard computer's slide for other reasons too, such as a forced
// win or a block that has to be made. These two games have no such turn.
test "in two plain games, advice is a clinch, or else the hard computer's slide and any route" {
  distances = Distances.new()
  var clinches = 0
  for game in sample_turns(2, :careful, distances) {
    lines = advice(game, distances)
    advised = advised_in(lines)
    if wins_by_computers_point(game, advised, distances) {
      expect lines.size == 1
      clinches += 1
      continue
    }

    var rng = random.new(0)
    expect advised == computer.choose(game, :hard, distances, edit rng)

    is_close = distances.to(game.human.picture, game.tray) == 1
    expect lines[1..] == if is_close { List<Text>() } else { [describe_route(game, distances)] }
  }

  expect clinches == 5
}

test "what advice says of its route comes true when the route is played" {
  set_time_limit(120s)
  distances = Distances.new()
  var too_long = 0, clear = 0, shared = 0, lost_early = 0, lost_at_end = 0
  for start in sample_turns(40, :careful, distances) + drawable_turns(distances) {
    route = distances.route(start.human.picture, start.tray)
    line = describe_route(start, distances)
    if route.size > start.slides_left {
      expect line == "Too few slides are left to make your picture."
      too_long += 1
      continue
    }

    var game = copy start
    var played = List<Cell>()
    for slide in route {
      if game.outcome() is not none { break }
      game.play(slide, distances)
      played.push(slide)
    }

    // A hint can't know of a third point that takes a picture that's yet to be dealt.
    if start.computer.score == 2 and game.computer.score == 3 and game.human.score < 3 {
      slides = played.map(grid.name).join(" ")
      expect line == "If every slide were yours, {slides} would give the computer the game."
      if played == route { lost_at_end += 1 } else { lost_early += 1 }
      continue
    }

    opening = "If every slide were yours, {route.map(grid.name).join(" ")} would make"
    if game.computer.score == start.computer.score {
      expect line == "{opening} your picture." and game.human.score == start.human.score + 1
      clear += 1
    } else {
      expect line == "{opening} the computer's picture on the way to yours."
      shared += 1
    }
  }

  expect too_long > 5 and clear > 100 and shared > 20 and lost_early > 0 and lost_at_end > 0
}

// What's true of the advised slide, worked out from the tray, the score and the clock.
fn model_explanation(game: Game, advised: Cell) -> Str {
  tray = game.tray
  mine = game.human.picture
  its = game.computer.picture
  if mine.is_in(tray.after(advised)) {
    if its.is_in(tray.after(advised)) and game.human.score == 2 and game.computer.score == 2 {
      return "It makes both pictures, and draws the game."
    }

    if its.is_in(tray.after(advised)) { return "It makes your picture, but the computer's too." }
    has_reply = game.slides_left > 1 and game.human.score < 2
    if has_reply and computer.is_one_slide_away(its, tray.after(advised)) {
      return "It makes your picture, but the computer's is one slide away."
    }

    return "It makes your picture."
  }

  if tray.slides().all(slide => its.is_in(tray.after(slide))) {
    return "Every slide makes the computer's picture."
  }

  if wins_by_computers_point(game, advised, Distances.new()) {
    return "The computer will take its point, and that wins you the game."
  }

  if game.slides_left == 1 {
    expect not its.is_in(tray.after(advised))
    return "It's the last slide, and makes no picture."
  }

  safe = tray.slides().filter(slide => {
    next = tray.after(slide)
    not its.is_in(next) and not next.slides().any(reply => its.is_in(next.after(reply)))
  })

  if safe.is_empty() {
    return "No slide keeps the computer's picture out of its reach."
  }

  expect safe.has(advised)
  "The computer can't make its picture in reply."
}

test "what advice says of its slide is true" {
  distances = Distances.new()
  var said = Set<Text>()
  for game in sample_turns(40, :careful, distances) {
    // The search is slow, so this skips most of the turns in which nothing is at stake.
    is_quiet = distances.to(game.human.picture, game.tray) > 1
      and distances.to(game.computer.picture, game.tray) > 1
    if is_quiet and 1 < game.slides_left < 59 { continue }

    lines = advice(game, distances)
    advised = advised_in(lines)
    explanation = model_explanation(game, advised)
    expect lines[0] == "Try {grid.name(advised)}. {explanation}"
    said.add(explanation)
  }

  expect said.size >= 6
}

test "advice warns of a route that makes the computer's third picture first" {
  game = game_after(1048, :computer, "e5 c5 a5 a3 e3")
  expect game.computer.score == 2
  expect advice(game, Distances.new())[1]
    == "If every slide were yours, e2 b2 would give the computer the game."
}

test "advice on the last slide promises no slides after it" {
  slides = """
    a4 a5 c5 c3 c1 a1 a4 a5 b5 c5 d5 d1 e1 e3 e4 e5 a5 a1 e1 e4 e5 c5 c1 a1 a4 b4 d4 d3 a3 a5
    c5 c4 c2 c1 e1 e3 e5 d5 a5 a3 a1 c1 d1 d5 e5 e3 e2 e1 d1 c1 a1 a4 a5 e5 e2 d2 a2 a4 a5
    """
  game = game_after(1192, :computer, slides)
  expect game.slides_left == 1
  expect advice(game, Distances.new()) == [
    "Try b5. It's the last slide, and makes no picture.",
    "Too few slides are left to make your picture.",
  ]
}

test "advice passes up a point that would let the computer win" {
  (seed, slides) = each(
    (u64(395), "e5 e2 e1 b1 a1 a2 a4 d4 e4 e1 b1"),  // The point comes with the computer's third.
    (u64(419), "a2 e2 e1 b1 a1 a5 d5"),  // It leaves the computer's third one slide away.
  )
  distances = Distances.new()
  var game = game_after(seed, :computer, slides)
  expect game.computer.score == 2 and distances.to(game.human.picture, game.tray) == 1
  lines = advice(game, distances)
  expect lines[1..] == ["Making your picture now would hand the computer its winning one."]
  game.play(advised_in(lines), distances)
  expect game.outcome() is none and distances.to(game.computer.picture, game.tray) > 1
}

// The slide makes no picture, and the real computer then takes a point that brings the player's
// third with it, and loses.
fn wins_by_computers_point(game: Game, slide: Cell, distances: Distances) -> Bool {
  var next = game.after(slide, distances), rng = random.new(0)
  if next.outcome() is not none or next.computer != game.computer { return false }

  next.play(computer.choose(next, :easy, distances, edit rng), distances)
  next.computer.score > game.computer.score
    and next.human.score == 3
    and next.outcome() == :won(:human)
}

test "a win that the computer's own point brings is never faulted, or passed up by a hint" {
  set_time_limit(120s)
  distances = Distances.new()
  var advised_wins = 0, quicker_wins = 0
  for game in sample_turns(300, :careless, distances).filter(game => game.human.score == 2) {
    wins = game.tray.slides().filter(slide => wins_by_computers_point(game, slide, distances))
    if wins.is_empty() { continue }

    expect wins.all(slide => judge.fault(game, slide, distances) is none)
    lines = advice(game, distances)
    advised = advised_in(lines)
    if game.after(advised, distances).outcome() == :won(:human) {
      quicker_wins += 1
      continue
    }

    expect wins.has(advised)
    expect lines
      == ["Try {grid.name(advised)}. The computer will take its point, and that wins you the game."]
    advised_wins += 1
  }

  expect advised_wins > 10 and quicker_wins > 0
}

// This makes the slides in real games, and reads the scores.
fn model_forces(
  game: Game,
  slide: Cell,
  winner: Player,
  slides: Int,
  distances: Distances,
) -> Bool {
  next = game.after(slide, distances)
  if next.human != game.human or next.computer != game.computer {
    return next.hand(winner).score == 3 and next.hand(winner.rival()).score < 3
  }

  if slides == 1 or next.outcome() is not none { return false }
  if next.to_move == winner {
    next.tray.slides().any(reply => model_forces(next, reply, winner, slides - 1, distances))
  } else {
    next.tray.slides().all(reply => model_forces(next, reply, winner, slides - 1, distances))
  }
}

const never_ends = 9

// How many slides it takes `winner` to be sure of the game, this one included.
fn model_length(game: Game, slide: Cell, winner: Player, distances: Distances) -> Int {
  if game.hand(winner).score < 2 { return never_ends }
  if winner == :human and wins_by_computers_point(game, slide, distances) { return 2 }
  for slides in 1..=8 {
    if model_forces(game, slide, winner, slides, distances) { return slides }
  }

  never_ends
}

// Expects that no slide wins sooner than the advised one, and that none that a review allows loses
// later. Returns how long its win and its loss take.
fn expect_best_prospect(game: Game, advised: Cell, distances: Distances) -> (Int, Int) {
  legal = game.tray.slides()
  allowed = legal.filter(slide => judge.fault(game, slide, distances) is none)
  expect allowed.has(advised)

  win = model_length(game, advised, :human, distances)
  expect win == legal.map(slide => model_length(game, slide, :human, distances)).min()

  loss = model_length(game, advised, :computer, distances)
  expect loss == allowed.map(slide => model_length(game, slide, :computer, distances)).max()
  (win, loss)
}

test "a hint advises the quickest win, or else the slowest loss that a review wouldn't fault" {
  set_time_limit(120s)
  distances = Distances.new()
  var wins = Set<Int>(), losses = Set<Int>()
  for game in sample_turns(60, :careless, distances) {
    if max(game.human.score, game.computer.score) < 2 { continue }

    advised = advised_in(advice(game, distances))
    (win, loss) = expect_best_prospect(game, advised, distances)
    wins.add(win)
    losses.add(loss)
  }

  expect wins.size >= 7 and wins.has(8) and losses.size >= 6
}

test "at 2-2, a hint draws just when it can't win, and says which it does" {
  set_time_limit(120s)
  distances = Distances.new()
  var draws = 0, wins = 0
  for game in drawable_turns(distances) {
    lines = advice(game, distances)
    advised = advised_in(lines)
    opening = "Try {grid.name(advised)}."
    (win, _) = expect_best_prospect(game, advised, distances)
    if win == never_ends {
      expect game.after(advised, distances).outcome() == :drawn
      expect lines == ["{opening} It makes both pictures, and draws the game."]
      draws += 1
    } else if win == 1 {
      expect lines == ["{opening} It makes your picture."]
    } else {
      expect lines == [
        "{opening} The computer can't make its picture in reply.",
        "Making your picture now would only draw.",
      ]
      wins += 1
    }
  }

  expect draws > 3 and wins > 0
}
