// Helpers that several modules' tests share.
import random
import ./computer
import ./distances { Distances }
import ./game { Game, Player }
import ./grid { Cell }
import ./tray { Tray }

pub fn at(name: Str) -> Cell { grid.from_name(name) else panic("not a cell") }

// The slide that a hint advises, from a first line such as "Try b1. It makes your picture."
pub fn advised_in(hint: [Text]) -> Cell {
  rest = hint[0].strip_prefix("Try ") else panic("the hint advises no slide")
  at(rest.cut('.').0)
}

// A tray in the middle of a game, so that some slides may be barred.
pub fn tray_in_play(seed: Int) -> Tray {
  var rng = random.new(seed)
  tray = Tray.shuffled(edit rng)
  slides = tray.slides()
  tray.after(slides[rng.below(slides.size)])
}

// The game that `--seed` starts, after these slides by both players.
pub fn game_after(seed: u64, first: Player, slides: Str) -> Game {
  distances = Distances.new()
  var game = Game.new(random.stream(seed, 0), first, distances)
  for name in slides.words() { game.play(at(name), distances) }

  game
}

// Careless players make every fourth slide or so at random.
pub type Care = careful | careless

// The human's turns in games between two easy players, who take turns to start.
pub fn sample_turns(games: Int, care: Care, distances: Distances) -> List<Game> {
  var turns = List<Game>(), rng = random.new(5)
  for seed in 0..games {
    var game = Game.new(random.new(seed), Player.all[seed % 2], distances)
    while game.outcome() is none {
      if game.to_move == :human { turns.push(game) }
      slides = game.tray.slides()
      slide = if care == :careless and rng.below(4) == 0 {
        slides[rng.below(slides.size)]
      } else {
        computer.choose(game, :easy, distances, edit rng)
      }

      game.play(slide, distances)
    }
  }

  turns
}

// The rare turns at 2-2 in which some slide makes both pictures.
pub fn drawable_turns(distances: Distances) -> List<Game> {
  sample_turns(3000, :careless, distances).filter(game => {
    game.human.score == 2 and game.computer.score == 2 and game.tray.slides().any(slide => {
      next = game.after(slide, distances)
      next.human.score == 3 and next.computer.score == 3
    })
  })
}
