// Help for the player who asks for it: first a nudge, and then a slide.
import random
import ./computer { Effect, holds_off_rival, is_sound, scores }
import ./distances { Distances }
import ./force { Goal }
import ./game { Game, pictures_to_win }
import ./grid { Cell }
import ./judge
import ./search { Turn }

// A clinch wins on the computer's reply.
const clinch_slides = 2

// Says how far away the pictures are, and leaves the slide to be found.
pub fn nudge(game: Game, distances: Distances) -> List<Text> {
  own = distances.to(game.human.picture, game.tray).with_noun("slide", "slides")
  rival = distances.to(game.computer.picture, game.tray)
  ["Your picture is {own} away, and the computer's is {rival}.", "Type hint again for a slide."]
}

// Names a slide, and the shortest way to the picture.
pub fn advice(game: Game, distances: Distances) -> List<Text> {
  proved require game.outcome() is none and game.to_move == :human

  slide = advised_slide(game, distances)
  if judge.clinches(game, slide) {
    return ["Try {grid.name(slide)}. The computer will take its point, and that wins you the game."]
  }

  effect = computer.effect(Turn.new(game), slide)
  if effect == :finishes_both and game.is_two_all() {
    return ["Try {grid.name(slide)}. It makes both pictures, and draws the game."]
  }

  ends_game = game.after(slide, distances).outcome() is not none
  var lines: List<Text> = ["Try {grid.name(slide)}. {explain(effect, ends_game)}"]
  if distances.to(game.human.picture, game.tray) > 1 {
    lines.push(describe_route(game, distances))
  } else if effect == :safe and game.is_two_all() {
    lines.push("Making your picture now would only draw.")
  } else if effect == :safe {
    lines.push("Making your picture now would hand the computer its winning one.")
  }

  lines
}

// The slide that the hard computer would make, unless another is more promising. It pays no heed
// to the score.
fn advised_slide(game: Game, distances: Distances) -> Cell {
  proved require game.outcome() is none and game.to_move == :human
  claim game.tray.allows(result)
  claim judge.fault(game, result, distances) is none
  claim every block: Cell {
    if holds_off_rival(Turn.new(game), block)
        and game.computer.score == pictures_to_win - 1
        and game.slides_left > 1 {
      survives(game.after(result, distances), distances)
    }
  }

  // A point is only passed up for a block that has to be made, and that no scoring slide makes, or
  // at 2-2 for a forced win. A block is only passed up for a point or a clinch.
  claim is_sound(Turn.new(game), result)
    or is_needed_block(game, result)
    or judge.clinches(game, result)
    or (game.is_two_all() and force.slides_to_win(game, result, :human) is not none)

  var rng = random.new(0)  // Asking twice gives the same answer.
  slide = computer.choose(game, :hard, distances, edit rng)
  promising = most_promising(game, distances)
  advised = if promising.has(slide) {
    slide
  } else {
    computer.best_by_search(promising, game, :hard, distances)
  }

  proof best_slide_can_stand_in(game, slide, advised)
  proof blocking_or_winning_survives(game, advised, distances)
  advised
}

// Of the slides that a review wouldn't fault, those with the best prospect. One that isn't among
// the review's best has to do better than they do.
fn most_promising(game: Game, distances: Distances) -> List<Cell> {
  proved require game.outcome() is none
  claim result.size > 0 and every slide in result { game.tray.allows(slide) }

  best = judge.best_slides(game)
  allowed = game.tray.slides().filter(slide => judge.fault(game, slide, distances) is none)
  top = allowed.map(slide => prospect(game, slide)).max() else panic("a best slide has no fault")
  promising = allowed.filter(slide => prospect(game, slide) == top)
  promising_best = promising.filter(slide => best.has(slide))
  if promising_best.is_empty() { promising } else { promising_best }
}

// Above 0 for a sure win, and higher if it's quicker. Below 0 for a forced loss, and lower if it's
// quicker.
fn prospect(game: Game, slide: Cell) -> Int {
  proved require game.tray.allows(slide)

  too_late = force.horizon + 1
  if judge.clinches(game, slide) { return too_late - clinch_slides }
  if force.slides_to_win(game, slide, :human) is some(slides) { return too_late - slides }
  if force.slides_to_win(game, slide, :computer) is some(slides) { return slides - too_late }
  0
}

spec fn is_needed_block(game: Game, slide: Cell) -> Bool {
  game.human.score < game.computer.score == pictures_to_win - 1
    and game.slides_left > 1
    and holds_off_rival(Turn.new(game), slide)
    and every other: Cell {
      not (scores(Turn.new(game), other) and holds_off_rival(Turn.new(game), other))
    }
}

proof fn best_slide_can_stand_in(game: Game, sound: Cell, best: Cell) {
  require game.outcome() is none, game.to_move == :human
  require is_sound(Turn.new(game), sound), judge.is_best(game, best)
  claim judge.is_best(game, sound)
    or is_sound(Turn.new(game), best)
    or is_needed_block(game, best)
    or judge.clinches(game, best)
}

// The computer hasn't won, and no reply gives it a winning score.
spec fn survives(game: Game, distances: Distances) -> Bool {
  if game.outcome() is some(outcome) { return outcome != :won(:computer) }
  every reply: Cell {
    if game.tray.allows(reply) {
      game.after(reply, distances).computer.score < pictures_to_win
    }
  }
}

proof fn blocking_or_winning_survives(game: Game, slide: Cell, distances: Distances) {
  require game.tray.allows(slide), game.outcome() is none, game.to_move == :human
  claim if game.slides_left > 1 and holds_off_rival(Turn.new(game), slide) {
    survives(game.after(slide, distances), distances)
  }

  claim if game.human.score == pictures_to_win - 1
      and game.human.picture.is_in(game.tray.after(slide)) {
    survives(game.after(slide, distances), distances)
  }
}

// A route knows nothing of the other picture, the score or the slides left, so this checks it
// against them.
fn describe_route(game: Game, distances: Distances) -> Text {
  route = distances.route(game.human.picture, game.tray)
  if route.size > game.slides_left { return "Too few slides are left to make your picture." }

  var tray = game.tray, made = "your picture"
  for at, slide in route {
    if not tray.allows(slide) { panic("a route's slides are legal") }
    tray = tray.after(slide)
    if Goal.win(:computer).is_met(game, tray) {
      return "{suppose(route[..at + 1])} would give the computer the game."
    }

    if game.computer.picture.is_in(tray) { made = "the computer's picture on the way to yours" }
  }

  "{suppose(route)} would make {made}."
}

fn suppose(slides: [Cell]) -> Text {
  "If every slide were yours, {slides.map(grid.name).join(" ")}"
}

// A slide that helps only the computer is advised only when no slide is safe.
table explain(effect: Effect, ends_game: Bool) -> Str {
  :finishes_own                 | _     => "It makes your picture."
  :finishes_own_but_opens_rival | true  => "It makes your picture."
  :finishes_own_but_opens_rival | false => "It makes your picture, but the computer's is one slide away."
  :finishes_both                | _     => "It makes your picture, but the computer's too."
  :safe or :opens_rival         | true  => "It's the last slide, and makes no picture."
  :safe                         | false => "The computer can't make its picture in reply."
  :opens_rival                  | false => "No slide keeps the computer's picture out of its reach."
  :finishes_rival               | _     => "Every slide makes the computer's picture."
}
