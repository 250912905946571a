// Help for the player who asks for it: first a nudge, and then a slide.
import random
import ./computer { Effect }
import ./distances { Distances }
import ./game { Game }
import ./grid
import ./search { Turn }

// Says how far away the pictures are, and leaves the slide to be found.
pub fn nudge(game: Game, distances: Distances) -> List<Text> {
  own = distances.to(game.human.picture, game.tray).with_noun("slide", "slides")
  rival = distances.to(game.computer.picture, game.tray)
  ["Your picture is {own} away, and the computer's is {rival}.", "Type hint again for a slide."]
}

// Names the slide that the hard computer would make, and the shortest way to the picture.
pub fn advice(game: Game, distances: Distances) -> List<Text> {
  var rng = random.new(0)  // Asking twice gives the same answer.
  slide = computer.choose(game, :hard, distances, edit rng)
  effect = computer.effect(Turn.new(game), slide)
  var lines: List<Text> = ["Try {grid.name(slide)}. {explain(effect)}"]
  if distances.to(game.human.picture, game.tray) > 1 { lines.push(describe_route(game, distances)) }

  lines
}

fn describe_route(game: Game, distances: Distances) -> Text {
  route = distances.route(game.human.picture, game.tray)
  "If every slide were yours, {route.map(grid.name).join(" ")} would make your picture."
}

// The advised slide has the best effect there is, so a bad one means that no slide is safe.
table explain(effect: Effect) -> Str {
  :finishes_own                 => "It makes your picture."
  :finishes_own_but_opens_rival => "It makes your picture, but the computer's is one slide away."
  :finishes_both                => "It makes your picture, but the computer's too."
  :safe                         => "The computer can't make its picture in reply."
  :opens_rival                  => "No slide keeps the computer's picture out of its reach."
  :finishes_rival               => "Every slide makes the computer's picture."
}
