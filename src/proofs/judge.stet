// The terms of a review, as README.md gives them. The judge's claims are stated in these.
part of judge

spec fn scores(game: Game, slide: Cell) -> Bool {
  game.tray.allows(slide) and game.human.picture.is_in(game.tray.after(slide))
}

spec fn earns_point(game: Game, slide: Cell) -> Bool {
  scores(game, slide) or clinches(game, slide)
}

spec fn gives_nothing(game: Game, slide: Cell) -> Bool {
  game.tray.allows(slide) and not game.computer.picture.is_in(game.tray.after(slide))
}

// This is `computer.holds_off_rival`, except that a slide that ends the game has no reply to fear.
spec fn blocks(game: Game, slide: Cell) -> Bool {
  ends_game = game.slides_left == 1 or (scores(game, slide) and game.human.score == 2)
  gives_nothing(game, slide)
    and (ends_game or not is_one_slide_away(game.computer.picture, game.tray.after(slide)))
}

spec fn is_trap(game: Game, slide: Cell) -> Bool {
  opaque
  game.tray.allows(slide)
    and is_forced(
      :computer_point,
      game,
      game.tray.after(slide),
      :computer,
      min(3, game.slides_left - 1),
    )
}

spec fn skips_points(game: Game) -> Bool {
  game.computer.score == 2
    and game.human.score < 2
    and game.slides_left != 1
    and any slide: Cell { blocks(game, slide) }
}

pub spec fn is_best(game: Game, chosen: Cell) -> Bool {
  opaque
  if any slide: Cell { scores(game, slide) and blocks(game, slide) } {
    return scores(game, chosen) and blocks(game, chosen)
  }

  if not skips_points(game)
      and any slide: Cell { scores(game, slide) and gives_nothing(game, slide) } {
    return scores(game, chosen) and gives_nothing(game, chosen)
  }

  if not skips_points(game) and any slide: Cell { scores(game, slide) } {
    return scores(game, chosen)
  }

  if any slide: Cell { clinches(game, slide) } { return clinches(game, chosen) }
  if any slide: Cell { blocks(game, slide) and not is_trap(game, slide) } {
    return blocks(game, chosen) and not is_trap(game, chosen)
  }

  if any slide: Cell { blocks(game, slide) } { return blocks(game, chosen) }
  if any slide: Cell { gives_nothing(game, slide) } { return gives_nothing(game, chosen) }
  game.tray.allows(chosen)
}

pub spec fn is_faultless(game: Game, slide: Cell, distances: Distances) -> Bool {
  game.outcome() is none
    and game.tray.allows(slide)
    and (is_best(game, slide)
      or game.after(slide, distances).outcome() == :won(:human)
      or clinches(game, slide)
      or declines_draw(game, slide))
}

// At 2-2, the best slides make both pictures, and this one blocks and isn't a trap.
spec fn declines_draw(game: Game, slide: Cell) -> Bool {
  game.human.score == 2
    and game.computer.score == 2
    and blocks(game, slide)
    and not is_trap(game, slide)
    and every best: Cell {
      if is_best(game, best) { scores(game, best) and not gives_nothing(game, best) }
    }
}

spec fn avoids(game: Game, slide: Cell, found: Fault) -> Bool {
  match found {
    :missed_point => earns_point(game, slide)
    :gave_point => gives_nothing(game, slide)
    :missed_block => blocks(game, slide)
    :trapped => not is_trap(game, slide)
  }
}

spec fn first_group(game: Game, slide: Cell) -> Group {
  opaque
  if scores(game, slide) and blocks(game, slide) { return :scores_and_blocks }
  if scores(game, slide) and gives_nothing(game, slide) and not skips_points(game) {
    return :scores_alone
  }

  if scores(game, slide) and not skips_points(game) { return :scores }
  if clinches(game, slide) { return :clinches }
  if blocks(game, slide) and not is_trap(game, slide) { return :blocks_without_trap }
  if blocks(game, slide) { return :blocks }
  if gives_nothing(game, slide) { :gives_nothing } else { :is_legal }
}

proof fn best_is_first_group(game: Game, best: Cell) {
  require game.tray.allows(best)
  require every slide: Cell {
    if game.tray.allows(slide) {
      first_group(game, best).place <= first_group(game, slide).place
    }
  }

  claim every slide: Cell {
    is_best(game, slide)
      == (game.tray.allows(slide) and first_group(game, slide) == first_group(game, best))
  }
}

proof fn best_slides_earn_alike(game: Game, best: Cell) {
  require is_best(game, best)
  claim every other: Cell {
    if is_best(game, other) { earns_point(game, other) == earns_point(game, best) }
  }
}

proof fn best_slides_do_better(game: Game, slide: Cell) {
  require game.tray.allows(slide), not is_best(game, slide)
  claim every best: Cell {
    if is_best(game, best) and (scores(game, slide) or not earns_point(game, best)) {
      gives_nothing(game, best)
        and (blocks(game, best) or not gives_nothing(game, slide))
        and not (is_trap(game, best) and blocks(game, slide))
    }
  }
}

// A review only faults a forced win if its best slides win at least as soon.
pub proof fn forced_win_is_faultless(
  game: Game,
  slide: Cell,
  slides: Int,
  best: Cell,
  distances: Distances,
) {
  require game.outcome() is none, forces_win(game, slide, :human, slides), is_best(game, best)
  claim is_faultless(game, slide, distances)
    or forces_win(game, best, :human, 1)
    or (slides >= 2 and clinches(game, best))

  tray = game.tray.after(slide)
  force.winner_has_two_points(:human, game, tray, :computer, slides - 1)
  if not force.shows_picture(game, tray) {
    force.only_one_can_force(
      :computer_point,
      game,
      tray,
      :computer,
      slides - 1,
      min(3, game.slides_left - 1),
    )

    // So the slide is no trap. Any reply that makes the computer's picture has to lose for it, so
    // the slide also blocks or clinches.
    prove not is_trap(game, slide)
    prove every reply: Cell {
      if tray.allows(reply) and game.computer.picture.is_in(tray.after(reply)) {
        game.human.picture.is_in(tray.after(reply)) and game.computer.score < 2
      }
    } by {
      prove is_forced(:win(:human), game, tray.after(reply), :human, slides - 2)
    }
  }
}
