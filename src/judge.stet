// Decides which of the player's slides are best, and what's wrong with the others.
part proofs/judge

import ./computer { is_one_slide_away }
import ./distances { Distances }
import ./force { can_force, forces_win, is_forced }
import ./game { Game, Outcome }
import ./grid { Cell }
import ./tray { Tray }

// A trap has to close within this many slides after the player's.
const trap_slides = 3

pub type Fault = missed_point | gave_point | missed_block | trapped

// What one of the player's slides does. One that ends the game has no reply, so it blocks unless it
// makes the computer's picture itself. In that it differs from `computer.holds_off_rival`.
data Merits { scores: Bool, gives_point: Bool, blocks: Bool, is_trap: Bool, clinches: Bool }

// A slide is in the first of these groups that it fits, and the best slides are those in the first
// group that has any.
table Group           | place: Int {
  scores_and_blocks   | 1
  scores_alone        | 2
  scores              | 3
  clinches            | 4
  blocks_without_trap | 5
  blocks              | 6
  gives_nothing       | 7
  is_legal            | 8
}

fn merits(game: Game, slide: Cell) -> Merits {
  proved require game.tray.allows(slide) and game.outcome() is none
  claim result.scores == scores(game, slide) and result.gives_point != gives_nothing(game, slide)
  claim result.blocks == blocks(game, slide) and result.is_trap == is_trap(game, slide)
  claim result.clinches == clinches(game, slide)

  tray = game.tray.after(slide)
  scorers = game.scorers(tray)
  takes_point = scorers.has(:human)
  gives_point = scorers.has(:computer)
  ends_game = game.slides_left == 1 or (takes_point and game.human.is_one_point_from_winning())
  later_slides = min(trap_slides, game.slides_left - 1)
  Merits {
    scores: takes_point,
    gives_point,
    blocks: not gives_point and (ends_game or not is_one_slide_away(game.computer.picture, tray)),
    is_trap: can_force(:computer_point, game, tray, :computer, later_slides),
    clinches: clinches(game, slide),
  }
}

// The computer always takes its point, and here that would make the player's third picture too.
pub fn clinches(game: Game, slide: Cell) -> Bool {
  claim result
    == (game.human.score == 2
      and game.computer.score < 2
      and game.slides_left > 1
      and gives_nothing(game, slide)
      and not scores(game, slide)
      and is_one_slide_away(game.computer.picture, game.tray.after(slide))
      and every reply: Cell {
        if game.tray.after(slide).allows(reply)
            and game.computer.picture.is_in(game.tray.after(slide).after(reply)) {
          game.human.picture.is_in(game.tray.after(slide).after(reply))
        }
      })

  if not game.tray.allows(slide) or game.slides_left <= 1 { return false }

  tray = game.tray.after(slide)
  game.human.is_one_point_from_winning()
    and game.computer.score < game.human.score
    and game.scorers(tray) == :nobody
    and is_one_slide_away(game.computer.picture, tray)
    and not can_score_alone(game, tray)
}

// Some reply makes the computer's picture, and not the player's.
fn can_score_alone(game: Game, tray: Tray) -> Bool {
  claim result == any reply: Cell {
    tray.allows(reply)
      and game.computer.picture.is_in(tray.after(reply))
      and not game.human.picture.is_in(tray.after(reply))
  }

  tray.slides().any(reply => game.scorers(tray.after(reply)) == :only(:computer))
}

// The computer's next point would win, even if the player scored first, and some slide stops it. On
// the last slide, though, a point is the only way to catch up.
fn must_block(game: Game) -> Bool {
  proved require game.outcome() is none
  claim result == skips_points(game)

  game.computer.is_one_point_from_winning()
    and game.human.score < game.computer.score
    and game.slides_left > 1
    and game.tray.slides().any(slide => merits(game, slide).blocks)
}

// While a block is needed, a point without one counts for nothing.
fn group(game: Game, slide: Cell, is_block_needed: Bool) -> Group {
  proved require game.tray.allows(slide) and game.outcome() is none
  claim if is_block_needed == skips_points(game) { result == first_group(game, slide) }

  found = merits(game, slide)
  if found.scores and found.blocks { return :scores_and_blocks }
  if found.scores and not is_block_needed {
    return if found.gives_point { :scores } else { :scores_alone }
  }

  if found.clinches { return :clinches }
  if found.blocks {
    return if found.is_trap { :blocks } else { :blocks_without_trap }
  }

  if found.gives_point { :is_legal } else { :gives_nothing }
}

pub fn best_slides(game: Game) -> List<Cell> {
  proved require game.outcome() is none
  claim result.size > 0 and every slide in result { game.tray.allows(slide) }
  claim every slide: Cell { result.has(slide) == is_best(game, slide) }

  is_block_needed = must_block(game)
  slides = game.tray.slides()
  var best = List<Cell>(), best_group = Group.is_legal
  for at, slide in slides {
    invariant every seen: Cell {
      best.has(seen) == (slides[..at].has(seen) and first_group(game, seen) == best_group)
    }

    invariant every seen in slides[..at] { best_group.place <= first_group(game, seen).place }

    own_group = group(game, slide, is_block_needed)
    if own_group.place < best_group.place {
      best_group = own_group
      best.clear()
    }

    if own_group == best_group { best.push(slide) }
  }

  prove best.has(best[0])
  proof best_is_first_group(game, best[0])
  best
}

// Returns none for a best slide, and for one that's excused.
pub fn fault(game: Game, slide: Cell, distances: Distances) -> Fault? {
  proved require game.tray.allows(slide) and game.outcome() is none
  claim (result is none) == is_faultless(game, slide, distances)
  claim if result is not none {
    (result == :missed_point)
      == (not scores(game, slide)
        and any other: Cell { is_best(game, other) and earns_point(game, other) })
  }

  claim if result == :gave_point { not gives_nothing(game, slide) }
  claim if result == :missed_block { gives_nothing(game, slide) and not blocks(game, slide) }
  claim if result == :trapped { blocks(game, slide) and is_trap(game, slide) }

  // The player is only blamed for what each of the better slides would have avoided.
  claim every better: Cell {
    if is_best(game, better) and result is some(found) { avoids(game, better, found) }
  }

  best = best_slides(game)
  if best.has(slide) { return none }

  proof best_slides_earn_alike(game, best[0])
  proof best_slides_do_better(game, slide)
  played = merits(game, slide)
  ideal = merits(game, best[0])
  outcome = game.after(slide, distances).outcome()
  if is_excused(game, played, ideal, outcome) { none } else { first_fault(played, ideal) }
}

// A slide needn't be among the best if it wins the game, clinches it, or safely turns down a draw.
// `ideal` is what a best slide does, and `outcome` is the game's after the slide that was played.
fn is_excused(game: Game, played: Merits, ideal: Merits, outcome: Outcome?) -> Bool {
  best_only_draws = game.is_two_all() and ideal.scores and ideal.gives_point
  plays_on_safely = played.blocks and not played.is_trap
  outcome == :won(:human) or played.clinches or (best_only_draws and plays_on_safely)
}

// The worst way in which a slide falls short of a best one.
fn first_fault(played: Merits, ideal: Merits) -> Fault {
  had_point = ideal.scores or ideal.clinches
  if had_point and not played.scores { return :missed_point }
  if played.gives_point { return :gave_point }
  if played.blocks { :trapped } else { :missed_block }
}
