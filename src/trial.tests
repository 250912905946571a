import random
import ./distances { Distances }
import ./grid { Cell }
import ./samples { game_after }

test "a trial names each slide, and stops at a picture" {
  expect describe(game_after(1, :human, ""), "b1  b5 a5 zz", :plain) == [
    "You would push b1 right.",
    "The computer would push b5 up.",
    "",
    "    a   b   c   d   e",
    "  +--------------------+",
    "1 | ##  //  ##  //  ## |",
    "2 | ()  ..  //  //  () |",
    "3 | .. [()] ..  ()  // |",
    "4 | ## [##][()] ..  () |",
    "5 | ##      ..  ..  // |",
    "  +--------------------+",
    "",
    "Your picture would be made.",
  ]
}

// How a trial should end if its slides, when they're really made, lead from `start` to `end`.
fn model_ending(start: Game, end: Game) -> List<Text> {
  var marked = List<Cell>(), remarks = List<Text>()
  if end.human.score > start.human.score {
    marked.append(start.human.picture.cells_in(end.tray))
    remarks.push("Your picture would be made.")
  }

  if end.computer.score > start.computer.score {
    marked.append(start.computer.picture.cells_in(end.tray))
    remarks.push("The computer's picture would be made.")
  }

  if end.slides_left == 0 { remarks.push("That would be the last slide.") }
  if remarks.is_empty() {
    remarks.push("Next slides: {end.tray.slides().map(grid.name).sorted().join(" ")}")
  }

  view.draw_tray(end.tray, marked, :colored) + [""] + remarks
}

test "what a trial says comes true when its slides are made" {
  distances = Distances.new()
  var rng = random.new(1), endings = Set<(Bool, Bool, Bool)>()
  for seed in 0..600 {
    var game = Game.new(random.new(seed), Player.all[seed % 2], distances)
    var start = game, words = List<Text>()
    while game.outcome() is none {
      slides = game.tray.slides()
      slide = slides[rng.below(slides.size)]
      game.play(slide, distances)
      words.push(grid.name(slide))
      lines = describe(start, words.join(" "), :colored)
      expect lines[words.size + 1..] == model_ending(start, game)

      ending = (game.human != start.human, game.computer != start.computer, game.slides_left == 0)
      endings.add(ending)
      if ending != (false, false, false) {
        expect describe(start, "{words.join(" ")} zz a1", :colored) == lines
        start = game
        words.clear()
      }
    }
  }

  expect endings.size >= 7
}
