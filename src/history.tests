test "going back draws the earlier position, and bars what was barred there" {
  var session = start(1)
  _ = session.ask("a1")
  position = session.ask("show")
  _ = session.ask(grid.name(session.game.tray.slides()[0]))
  expect session.ask("back") == ["Took back 1 turn."] + position
  expect session.ask("a1")[0] == "You can't push a1: that would go back against the previous slide."
}

test "going back restarts the hints, unless it's refused" {
  var session = start(1)
  nudge = session.ask("hint")
  _ = session.ask("a1")
  _ = session.ask("hint")
  expect session.ask("back 2")[0] == "You can't go back that far."
  expect session.ask("back {"9".repeat(40)}")[0] == "You can't go back that far."
  expect session.ask("hint")[0].starts_with("Try ")
  _ = session.ask("back")
  expect session.ask("hint") == nudge
}

test "the computer's opening slide can't be taken back" {
  var session = start(1, :computer)
  position = session.ask("show")
  expect session.ask("back")[0] == "You can't go back that far."
  expect session.ask("show") == position
}

test "leaving gives the total of turns taken back" {
  var session = start(1)
  for turns in [2, 1] {
    for _ in 0..turns { _ = session.ask(grid.name(session.game.tray.slides()[0])) }
    _ = session.ask("back 5")
    _ = session.ask("back {turns}")
  }

  expect session.ask("quit")
    == ["You left the game. The score is you 0, computer 0. Turns taken back: 3."]
}

test "going back after the verdict resumes play, and the next verdict gives the total" {
  var session = lost_game()
  expect session.ask("back").last() == "Your slide (25 turns left): a1 a2 a4 a5"
  expect session.ask("a4").last_items(2)
    == ["The computer wins. The score is you 0, computer 3. Turns taken back: 1.", last_prompt]
}

test "a flip costs no turn, draws the new position, and restarts the hints" {
  var session = start(5)
  prompt = session.ask("hint").last()
  lines = session.ask("flip")
  expect lines == ["You flip your picture."] + session.ask("show") and lines.last() == prompt
  expect session.ask("hint")[0] == "Your picture is 1 slide away, and the computer's is 2."
  expect session.ask("flip")[0] == "You can't flip your picture: you've used your flip."
  expect session.ask("hint")[0] == "Try c5. It makes your picture."
  expect session.ask("c5").has("Your picture is made!")
  expect session.ask("flip")[0] == "You can't flip your picture: you've used your flip."
}

test "a refused flip gets its reason, and changes nothing" {
  (seed, why) = each(
    (1, "it would be the same"),
    (16, "it would be the same as the computer's"),
    (8, "the tray already shows its mirror image"),
  )
  var session = start(u64(seed))
  position = session.ask("show")
  prompt = position[position.size - 1]
  _ = session.ask("hint")
  expect session.ask("flip") == ["You can't flip your picture: {why}.", prompt]
  expect session.ask("show") == position and not session.game.has_flipped
  expect session.ask("hint")[0].starts_with("Try ")
}

test "going back undoes the flip of a turn that's taken back, and no earlier one" {
  var session = start(5)
  position = session.ask("show")
  flipped = session.ask("flip")
  expect session.ask("back 2")[0] == "You can't go back that far." and session.game.has_flipped
  for _ in 0..2 { _ = session.ask(grid.name(session.game.tray.slides()[0])) }

  _ = session.ask("back")
  expect session.game.has_flipped
  expect session.ask("back") == ["Took back 1 turn."] + position
  expect session.ask("flip") == flipped
}

test "going back straight after a flip undoes it and the turn before" {
  var session = start(76)
  position = session.ask("show")
  _ = session.ask("a5")
  expect session.ask("flip")[0] == "You flip your picture."
  expect session.ask("back") == ["Took back 1 turn."] + position and not session.game.has_flipped

  // The next turn doesn't inherit that flip.
  _ = session.ask("a5")
  expect session.ask("back") == ["Took back 1 turn."] + position
}

fn without_total(lines: [Text]) -> List<Text> {
  lines.map(line => "{line.cut_text(" Turns taken back").0}")
}

test "a game goes as if only the slides and the flip that still stand had been typed" {
  set_time_limit(120s)
  may_flip = each(false, true)
  var rng = random.new(9), resumed = 0, flips = 0
  for seed in 0..12 {
    level = [Level.easy, :normal][seed / 2 % 2]
    first = Player.all[seed % 2]
    var session = start(u64(seed), first, level), standing = List<Text>()

    // Where each turn begins in `standing`, up to the present one.
    var turn_starts: List<Int> = [0]
    for _ in 0..100 {
      slides = session.game.tray.slides()
      slide = grid.name(slides[rng.below(slides.size)])
      _ = session.ask(if rng.below(4) == 0 { "review" } else { "try {slide}" })
      is_over = session.game.outcome() is not none
      if is_over or rng.below(6) == 0 {
        turns = rng.between(1, 4)
        _ = session.ask("back {turns}")
        if turns < turn_starts.size {
          turn_starts.truncate(turn_starts.size - turns)
          standing.truncate(turn_starts[turn_starts.size - 1])
        } else if turns == 1 {
          standing.clear()  // There's no turn, so this is at most a flip.
        }

        resumed += Int(is_over)
        continue
      }

      var direct = start(u64(seed), first, level)
      for earlier in standing { _ = direct.ask(earlier) }

      line = if may_flip and rng.below(3) == 0 { "flip" } else { slide }
      reply = session.ask(line)
      expect without_total(reply) == direct.ask(line)
      expect visible(session.game) == visible(direct.game)
      if rng.below(4) == 0 { expect session.ask("review") == direct.ask("review") }
      if line != "flip" {
        standing.push(line)
        turn_starts.push(standing.size)
        continue
      }

      expect reply[0].ends_with("you've used your flip.") == standing.has("flip")
      if reply[0] == "You flip your picture." {
        standing.push(line)
        flips += 1
      }
    }
  }

  expect resumed > 20
  if may_flip { expect flips > 30 }
}

test "going back until it's refused undoes all that was typed" {
  var rng = random.new(6), lone_flips = 0
  for seed in 0..200 {
    var session = start(u64(seed), Player.all[seed % 2])
    opening = session.ask("show")
    for _ in 0..rng.below(6) {
      slides = session.game.tray.slides()
      slide = grid.name(slides[rng.below(slides.size)])
      _ = session.ask(["flip", "back", "back 2", slide][rng.below(4)])
    }

    turns = session.history.size
    taken_back = session.turns_taken_back
    lone_flips += Int(turns == 0 and session.game.has_flipped)
    for _ in 0..max(turns, 1) { _ = session.ask("back") }

    expect session.ask("back")[0] == "You can't go back that far."
    expect session.ask("show") == opening and not session.game.has_flipped
    expect session.turns_taken_back == taken_back + turns
  }

  expect lone_flips > 10
}
