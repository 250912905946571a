// Help for the player who asks for it: first a nudge, and then a slide.
part proofs/hints

import random
import ./computer { Effect, holds_off_rival, is_sound, scores }
import ./distances { Distances }
import ./force { Goal, forces_win }
import ./game { Game }
import ./grid { Cell }
import ./judge { is_faultless }
import ./search { Turn }

// A clinch wins on the computer's reply.
const clinch_slides = 2

// What a slide is sure to lead to, and within how many slides, itself included.
type Prospect = win(slides: Int) | undecided | loss(slides: Int)

// A win is better the sooner it comes, and a loss the later.
table is_better(one: Prospect, other: Prospect) -> Bool {
  :win(slides)  | :win(others)  => slides < others
  :loss(slides) | :loss(others) => slides > others
  :win(_)       | _             => true
  _             | :loss(_)      => true
  _             | _             => false
}

// How much a slide has to recommend it. `is_best` says that it's among a review's best slides.
data Rank { prospect: Prospect, is_best: Bool }

fn Rank.is_above(self, other: Rank) -> Bool {
  is_better(@prospect, other.prospect)
    or (@prospect == other.prospect and @is_best and not other.is_best)
}

// Where the advised slide leaves the game. At `three_all`, it has made both third pictures.
type Aftermath = clinched | three_all | over | goes_on

// Says how far away the pictures are, and leaves the slide to be found.
pub fn nudge(game: Game, distances: Distances) -> List<Text> {
  own = distances.to(game.human.picture, game.tray).with_noun("slide", "slides")
  rival = distances.to(game.computer.picture, game.tray)
  ["Your picture is {own} away, and the computer's is {rival}.", "Type hint again for a slide."]
}

// Names a slide. Unless that earns the player's point, a second line says how else it could be
// made.
pub fn advice(game: Game, distances: Distances) -> List<Text> {
  proved require game.outcome() is none and game.to_move == :human

  slide = advised_slide(game, distances)
  effect = computer.effect(Turn.new(game), slide)
  aftermath = aftermath_of(game, slide, distances)
  opening = "Try {grid.name(slide)}. {explain(effect, aftermath)}"
  earns_point = aftermath == :clinched or game.scorers(game.tray.after(slide)).has(:human)
  if earns_point { return [opening] }

  passes_up_point = distances.to(game.human.picture, game.tray) == 1
  if passes_up_point { return [opening, explain_passing_up(game.is_two_all())] }
  [opening, describe_route(game, distances)]
}

fn aftermath_of(game: Game, slide: Cell, distances: Distances) -> Aftermath {
  proved require game.outcome() is none and game.tray.allows(slide)

  if judge.clinches(game, slide) { return :clinched }
  if game.is_two_all() and game.scorers(game.tray.after(slide)) == :both { return :three_all }
  if game.after(slide, distances).outcome() is none { :goes_on } else { :over }
}

// The slide that the hard computer would make, unless another is more promising. That can happen
// because the computer pays no heed to the score.
fn advised_slide(game: Game, distances: Distances) -> Cell {
  proved require game.outcome() is none and game.to_move == :human
  claim game.tray.allows(result)
  claim judge.fault(game, result, distances) is none
  claim if game.human.score < 2 and game.computer.score < 2 { judge.is_best(game, result) }
  claim every block: Cell {
    if holds_off_rival(Turn.new(game), block)
        and game.computer.score == 2
        and game.slides_left > 1 {
      survives(game.after(result, distances), distances)
    }
  }

  // A clinch or a forced win is only passed up for a win that's as quick.
  claim every other: Cell {
    every slides: Int {
      if wins_in(game, other, slides) {
        any sooner in 1..=slides { wins_in(game, result, sooner) }
      }
    }
  }

  // If the slide loses by force, so does each that a review wouldn't fault, and at least as soon.
  claim every other: Cell {
    every slides: Int {
      if forces_win(game, result, :computer, slides) and is_faultless(game, other, distances) {
        any sooner in 1..=slides { forces_win(game, other, :computer, sooner) }
      }
    }
  }

  // A point is only passed up for a block that has to be made, and that no scoring slide makes, or
  // at 2-2 for a forced win. A block is only passed up for a point or a clinch.
  claim is_sound(Turn.new(game), result) or has_better_reason(game, result)

  var rng = random.new(0)  // Asking twice gives the same answer.
  slide = computer.choose(game, :hard, distances, edit rng)
  promising = most_promising(game, distances)
  advised = if promising.has(slide) {
    slide
  } else {
    computer.best_by_search(promising, game, :hard, distances)
  }

  proof promising_slide_can_stand_in(game, slide, advised, distances)
  prove every other: Cell {
    every slides: Int {
      if wins_in(game, other, slides) { is_win_within(prospect(game, advised), slides) }
    }
  } by {
    no_win_outranks(game, advised, other, slides, distances)
  }

  proof blocking_or_winning_survives(game, advised, distances)
  advised
}

// Of the slides that a review wouldn't fault, those with the best prospect. One that isn't among
// the review's best has to do better than they do.
fn most_promising(game: Game, distances: Distances) -> List<Cell> {
  proved require game.outcome() is none
  claim result.size > 0 and every slide in result { game.tray.allows(slide) }
  claim every slide: Cell { result.has(slide) == is_promising(game, slide, distances) }
  claim if game.human.score < 2 and game.computer.score < 2 {
    every slide: Cell { result.has(slide) == judge.is_best(game, slide) }
  }

  best = judge.best_slides(game)
  slides = game.tray.slides()
  var promising = List<Cell>(), top_rank: Rank? = none
  for at, slide in slides {
    invariant every seen: Cell {
      promising.has(seen)
        == (slides[..at].has(seen)
          and is_faultless(game, seen, distances)
          and rank(game, seen) == top_rank)
    }

    invariant every seen in slides[..at] {
      if is_faultless(game, seen, distances) {
        top_rank is some(top) and ranks_as_high(top, rank(game, seen))
      }
    }

    invariant promising.size > 0 or top_rank is none

    if judge.fault(game, slide, distances) is not none { continue }

    own_rank = Rank { prospect: prospect(game, slide), is_best: best.has(slide) }
    is_new_top = top_rank.map(top => own_rank.is_above(top)) else true
    if is_new_top {
      top_rank = own_rank
      promising.clear()
    }

    if own_rank == top_rank { promising.push(slide) }
  }

  prove best.has(best[0])
  prove promising.has(promising[0])
  promising
}

fn prospect(game: Game, slide: Cell) -> Prospect {
  proved require game.tray.allows(slide)
  claim if result is :win(slides) { wins_in(game, slide, slides) }
  claim if result is :loss(slides) { forces_win(game, slide, :computer, slides) }
  claim every slides: Int {
    if wins_in(game, slide, slides) { is_win_within(result, slides) }
  }

  claim every slides: Int {
    if forces_win(game, slide, :computer, slides) { result is :loss(fewest) and fewest <= slides }
  }

  claim if game.human.score < 2 and game.computer.score < 2 { result == :undecided }
  claim if game.slides_left > 0 and ends_search(game, slide) {
    result == immediate_prospect(game, slide)
  }

  prove every slides: Int {
    if forces_win(game, slide, :computer, slides) {
      not judge.clinches(game, slide)
        and every mine: Int { not forces_win(game, slide, :human, mine) }
    }
  } by {
    a_loss_is_no_win(game, slide, slides)
  }

  if judge.clinches(game, slide) { return :win(clinch_slides) }
  if force.slides_to_win(game, slide, :human) is some(slides) { return :win(slides) }
  if force.slides_to_win(game, slide, :computer) is some(slides) { return :loss(slides) }
  :undecided
}

// A route knows nothing of the other picture, the score or the slides left, so this checks it
// against them.
fn describe_route(game: Game, distances: Distances) -> Text {
  route = distances.route(game.human.picture, game.tray)
  if route.size > game.slides_left { return "Too few slides are left to make your picture." }

  var tray = game.tray, made = "your picture"
  for at, slide in route {
    if not tray.allows(slide) { panic("a route's slides are legal") }
    tray = tray.after(slide)
    scorers = game.scorers(tray)
    if Goal.win(:computer).is_met(game, scorers) {
      return "{suppose(route[..at + 1])} would give the computer the game."
    }

    if scorers.has(:computer) { made = "the computer's picture on the way to yours" }
  }

  "{suppose(route)} would make {made}."
}

fn suppose(slides: [Cell]) -> Text {
  "If every slide were yours, {slides.map(grid.name).join(" ")}"
}

// A slide that helps only the computer is advised only when no slide is safe, or to clinch.
table explain(effect: Effect, aftermath: Aftermath) -> Str {
  _                             | :clinched         => "The computer will take its point, and that wins you the game."
  _                             | :three_all        => "It makes both pictures, and draws the game."
  :finishes_own                 | _                 => "It makes your picture."
  :finishes_own_but_opens_rival | :over             => "It makes your picture."
  :finishes_own_but_opens_rival | :goes_on          => "It makes your picture, but the computer's is one slide away."
  :finishes_both                | :over or :goes_on => "It makes your picture, but the computer's too."
  :safe or :opens_rival         | :over             => "It's the last slide, and makes no picture."
  :safe                         | :goes_on          => "The computer can't make its picture in reply."
  :opens_rival                  | :goes_on          => "No slide keeps the computer's picture out of its reach."
  :finishes_rival               | _                 => "Every slide makes the computer's picture."
}

// A point is passed up at 2-2 for a forced win, and otherwise only for a block that has to be made.
table explain_passing_up(is_two_all: Bool) -> Str {
  true  => "Making your picture now would only draw."
  false => "Making your picture now would hand the computer its winning one."
}
