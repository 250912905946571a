import ./game { Player }

test "a picture that's one slide away is finished, and a threat is met if it can be" {
  level = each(Level.easy, :normal)
  distances = Distances.new()
  var rng = random.new(7), finished = 0, defended = 0
  for seed in 0..30 {
    var game = Game.new(random.new(seed), :human, distances)
    while game.outcome() is none {
      turn = Turn.new(game)
      game.play(choose(game, level, distances, edit rng), distances)
      if distances.to(turn.own, turn.tray) == 1 {
        expect turn.own.is_in(game.tray)
        finished += 1
      } else if turn.tray.slides()
          .any(slide => distances.to(turn.rival, turn.tray.after(slide)) > 1) {
        expect distances.to(turn.rival, game.tray) > 1
        defended += 1
      }
    }
  }

  expect finished > 30 and defended > 30
}

// How many more games `level` wins than it loses. The two take turns to start.
fn lead(level: Level, opponent: Level, games: Int) -> Int {
  distances = Distances.new()
  var rng = random.new(7), lead = 0
  for seed in 0..games {
    var game = Game.new(random.new(seed), Player.all[seed % 2], distances)
    while game.outcome() is none {
      mover = if game.to_move == :computer { level } else { opponent }
      game.play(choose(game, mover, distances, edit rng), distances)
    }

    if game.outcome() is some(:won(winner)) {
      lead += if winner == :computer { 1 } else { -1 }
    }
  }

  lead
}

test "normal beats easy" { expect lead(:normal, :easy, 40) >= 15 }
test "hard beats normal" { expect lead(:hard, :normal, 10) >= 4 }
