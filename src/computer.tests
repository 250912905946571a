import ./game { Player }
import ./picture { all_pictures }
import ./samples { game_after, tray_in_play }

test "a picture that's one slide away is finished, and a threat is met if it can be" {
  level = each(Level.easy, :normal)
  distances = Distances.new()
  var rng = random.new(7), finished = 0, defended = 0
  for seed in 0..30 {
    var game = Game.new(random.new(seed), :human, distances)
    while game.outcome() is none {
      turn = Turn.new(game)
      game.play(choose(game, level, distances, edit rng), distances)
      if distances.to(turn.own, turn.tray) == 1 {
        expect turn.own.is_in(game.tray)
        finished += 1
      } else if turn.tray.slides()
          .any(slide => distances.to(turn.rival, turn.tray.after(slide)) > 1) {
        expect distances.to(turn.rival, game.tray) > 1
        defended += 1
      }
    }
  }

  expect finished > 30 and defended > 30
}

test "a slide that finishes the computer's picture also blocks the player's, if one can" {
  level = each(Level.all)
  distances = Distances.new()
  var rng = random.new(7)
  for _ in 0..20 {
    var game = game_after(248, :human, "d4 c4 c5 d5 d1 a1 a4 a5 e5 e3 e1 d1 a1 a4 a5 e5 e4")
    game.play(choose(game, level, distances, edit rng), distances)
    expect game.human.score == 2 and game.computer.score == 2
    expect distances.to(game.human.picture, game.tray) > 1
  }
}

// The slides that are left after dropping those that fail `is_wanted`, unless they all do.
fn preferring(slides: [Cell], is_wanted: fn(Cell) -> Bool) -> List<Cell> {
  if slides.any(is_wanted) { slides.filter(is_wanted) } else { copy slides }
}

// Rules 4 and 5, one wish at a time.
fn model_soundest(turn: Turn) -> List<Cell> {
  tray = turn.tray
  scoring = preferring(tray.slides(), slide => turn.own.is_in(tray.after(slide)))
  sparing = preferring(scoring, slide => not turn.rival.is_in(tray.after(slide)))
  preferring(sparing, slide => {
    next = tray.after(slide)
    turn.rival.is_in(next) or not next.slides().any(reply => turn.rival.is_in(next.after(reply)))
  })
}

// Real games seldom have a turn with no safe slide, so this tries every pair of pictures.
test "the soundest slides are the ones that the rules ask for, with any two pictures" {
  var choices = Set<(Effect, Effect)>()
  for seed in 0..12 {
    tray = tray_in_play(seed)
    absent = all_pictures.filter(picture => not picture.is_in(tray))
    for own in absent {
      for rival in absent.filter(picture => picture != own) {
        turn = Turn { tray, own, rival }
        soundest = soundest_slides(turn)
        expect soundest == model_soundest(turn)
        for slide in tray.slides() {
          choices.add((effect(turn, soundest[0]), effect(turn, slide)))
        }
      }
    }
  }

  expect choices.has((:finishes_own, :finishes_own_but_opens_rival))
  expect choices.has((:finishes_own_but_opens_rival, :finishes_both))
  expect choices.has((:finishes_own, :finishes_both)) and choices.has((:finishes_both, :safe))
  expect choices.has((:safe, :opens_rival)) and choices.has((:opens_rival, :finishes_rival))
}

test "a level searches as far ahead as it says, but not past the last slide" {
  (level, depth) = each((Level.normal, 2), (Level.hard, 8))
  distances = Distances.new()
  var rng = random.new(7), near_the_end = 0
  for seed in 0..40 {
    var game = Game.new(random.new(seed), :human, distances)
    while game.outcome() is none {
      if game.slides_left is 60 | 1..=3 {
        turn = Turn.new(game)
        ahead = min(depth, game.slides_left)
        best = soundest_slides(turn).map(slide => search.value(turn, slide, ahead, distances)).max()
        expect search.value(turn, choose(game, level, distances, edit rng), ahead, distances)
          == best
        near_the_end += Int(game.slides_left == 1)
      }

      game.play(choose(game, :easy, distances, edit rng), distances)
    }
  }

  expect near_the_end >= 5
}

test "the search picks the earliest of the slides that it values most" {
  distances = Distances.new()
  var ties = 0
  for seed in 0..20 {
    game = Game.new(random.new(seed), :computer, distances)
    for slides in [game.tray.slides(), game.tray.slides().reversed()] {
      values = slides.map(slide => search.value(Turn.new(game), slide, 2, distances))
      expect slides.find(best_by_search(slides, game, :normal, distances))
        == values.find_where(value => value == values.max())
      expect best_by_search(slides, game, :easy, distances) == slides[0]
      ties += Int(values.count(value => value == values.max()) > 1)
    }
  }

  expect ties > 5
}

test "the easy level has no plan, so it may make any sound slide" {
  distances = Distances.new()
  var rng = random.new(7)
  for seed in 0..10 {
    game = Game.new(random.new(seed), :computer, distances)
    var chosen = Set<Cell>()
    for _ in 0..100 { chosen.add(choose(game, :easy, distances, edit rng)) }

    expect chosen == Set.of(soundest_slides(Turn.new(game)))
  }
}

// How many more games `level` wins than it loses. The two take turns to start.
fn lead(level: Level, opponent: Level, games: Int) -> Int {
  distances = Distances.new()
  var rng = random.new(7), lead = 0
  for seed in 0..games {
    var game = Game.new(random.new(seed), Player.all[seed % 2], distances)
    while game.outcome() is none {
      mover = if game.to_move == :computer { level } else { opponent }
      game.play(choose(game, mover, distances, edit rng), distances)
    }

    if game.outcome() is some(:won(winner)) {
      lead += if winner == :computer { 1 } else { -1 }
    }
  }

  lead
}

test "normal beats easy" { expect lead(:normal, :easy, 40) >= 15 }

test "hard beats normal" {
  set_time_limit(120s)
  expect lead(:hard, :normal, 40) >= 16
}
