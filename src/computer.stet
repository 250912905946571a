// Chooses a slide. What happens right away is settled first, and the search only decides among the
// slides that do equally well there, so no level can overlook a picture that's one slide away.
import random
import ./distances { Distances }
import ./game { Game }
import ./grid { Cell }
import ./picture { Picture }
import ./search { Turn }
import ./tray { Tray }

// `depth` is how many slides it searches. With none, it has no plan beyond the next slide.
pub table Level | depth: Int {
  easy          | 0
  normal        | 2
  hard          | 8
}

pub table Effect               | rank: Int {
  finishes_own                 | 5
  finishes_own_but_opens_rival | 4
  finishes_both                | 3
  safe                         | 2
  opens_rival                  | 1
  finishes_rival               | 0
}

pub fn is_one_slide_away(picture: Picture, tray: Tray) -> Bool {
  claim result == any slide: Cell { tray.allows(slide) and picture.is_in(tray.after(slide)) }

  tray.slides().any(slide => picture.is_in(tray.after(slide)))
}

pub fn effect(turn: Turn, pushed: Cell) -> Effect {
  proved require turn.tray.allows(pushed)
  claim (result is :finishes_own | :finishes_own_but_opens_rival | :finishes_both)
    == scores(turn, pushed)
  claim (result is :finishes_rival | :finishes_both) == not gives_rival_nothing(turn, pushed)
  claim (result is :finishes_own | :safe) == holds_off_rival(turn, pushed)

  tray = turn.tray.after(pushed)
  match (turn.own.is_in(tray), turn.rival.is_in(tray), is_one_slide_away(turn.rival, tray)) {
    (true, false, false) => :finishes_own
    (true, false, true) => :finishes_own_but_opens_rival
    (true, true, _) => :finishes_both
    (false, false, false) => :safe
    (false, false, true) => :opens_rival
    (false, true, _) => :finishes_rival
  }
}

pub spec fn scores(turn: Turn, slide: Cell) -> Bool {
  turn.tray.allows(slide) and turn.own.is_in(turn.tray.after(slide))
}

spec fn gives_rival_nothing(turn: Turn, slide: Cell) -> Bool {
  turn.tray.allows(slide) and not turn.rival.is_in(turn.tray.after(slide))
}

// Neither the slide nor any reply makes the rival's picture. This looks only at the tray, so unlike
// the judge's `blocks`, it counts a reply even if the slide would end the game.
pub spec fn holds_off_rival(turn: Turn, slide: Cell) -> Bool {
  gives_rival_nothing(turn, slide) and not is_one_slide_away(turn.rival, turn.tray.after(slide))
}

// The slide is legal, and overlooks nothing that's one slide away.
pub spec fn is_sound(turn: Turn, chosen: Cell) -> Bool {
  can_score = any slide: Cell { scores(turn, slide) }
  can_score_and_hold_off = any slide: Cell { scores(turn, slide) and holds_off_rival(turn, slide) }
  can_score_alone = any slide: Cell { scores(turn, slide) and gives_rival_nothing(turn, slide) }
  can_hold_off = any slide: Cell { holds_off_rival(turn, slide) }
  can_give_nothing = any slide: Cell { gives_rival_nothing(turn, slide) }

  if can_score_and_hold_off {
    return scores(turn, chosen) and holds_off_rival(turn, chosen)
  }

  if can_score_alone {
    return scores(turn, chosen) and gives_rival_nothing(turn, chosen)
  }

  if can_score { return scores(turn, chosen) }
  if can_hold_off { return holds_off_rival(turn, chosen) }
  if can_give_nothing { return gives_rival_nothing(turn, chosen) }
  turn.tray.allows(chosen)
}

// A block is only ever passed up for a point that it wouldn't have scored.
pub proof fn no_free_block_is_missed(turn: Turn, chosen: Cell, block: Cell) {
  require is_sound(turn, chosen), holds_off_rival(turn, block)
  claim holds_off_rival(turn, chosen) or (scores(turn, chosen) and not scores(turn, block))
}

// The legal slides that have the best effect.
fn soundest_slides(turn: Turn) -> List<Cell> {
  claim result.size > 0
  claim every slide in result { turn.tray.allows(slide) }
  claim every slide in result {
    every other: Cell {
      if turn.tray.allows(other) { effect(turn, other).rank <= effect(turn, slide).rank }
    }
  }

  slides = turn.tray.slides()
  var soundest = List<Cell>(), best_rank = Effect.finishes_rival.rank
  for at, slide in slides {
    invariant every kept in soundest {
      turn.tray.allows(kept) and effect(turn, kept).rank == best_rank
    }

    invariant every seen in slides[..at] { effect(turn, seen).rank <= best_rank }

    rank = effect(turn, slide).rank
    if rank > best_rank {
      best_rank = rank
      soundest.clear()
    }

    if rank == best_rank { soundest.push(slide) }
  }

  soundest
}

// Ties are broken at random, so that play doesn't go in circles.
pub fn choose(game: Game, level: Level, distances: Distances, edit rng: random.Rng) -> Cell {
  claim is_sound(Turn.new(game), result)

  var slides = soundest_slides(Turn.new(game))
  rng.shuffle(edit slides)
  best_by_search(slides, game, level, distances)
}

// Picks the slide with the highest `search.value` for the player to move, looking as far ahead as
// the level and the slides left allow. A tie goes to the earliest in `slides`, so a level that
// doesn't search picks the first. Which game a seed plays, and which slide a hint advises, both
// depend on that order.
pub fn best_by_search(slides: [Cell], game: Game, level: Level, distances: Distances) -> Cell {
  proved require slides.size > 0 and every slide in slides { game.tray.allows(slide) }
  claim slides.has(result)

  turn = Turn.new(game)
  depth = min(level.depth, game.slides_left)
  if depth == 0 { return slides[0] }
  slides.max_by(slide => search.value(turn, slide, depth, distances))
    else panic("there's always a slide")
}
