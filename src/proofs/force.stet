// What it means to force a point or a win, as README.md gives it.
part of force

pub spec fn is_forced(goal: Goal, game: Game, tray: Tray, mover: Player, slides: Int) -> Bool {
  decreases max(slides, 0)

  if shows_picture(game, tray) or slides <= 0 { return goal.is_met(game, tray) }
  if mover == goal.player() {
    any slide: Cell {
      tray.allows(slide) and is_forced(goal, game, tray.after(slide), mover.rival(), slides - 1)
    }
  } else {
    every slide: Cell {
      if tray.allows(slide) {
        is_forced(goal, game, tray.after(slide), mover.rival(), slides - 1)
      }
    }
  }
}

// After the player's slide, `winner` can force a win within this many slides, that one included.
pub spec fn forces_win(game: Game, slide: Cell, winner: Player, slides: Int) -> Bool {
  game.tray.allows(slide)
    and 1 <= slides <= min(8, game.slides_left)
    and is_forced(:win(winner), game, game.tray.after(slide), :computer, slides - 1)
}

proof fn winner_has_two_points(winner: Player, game: Game, tray: Tray, mover: Player, slides: Int) {
  claim if is_forced(:win(winner), game, tray, mover, slides) { game.hand(winner).score == 2 }
  decreases max(slides, 0)

  if slides > 0 {
    prove tray.allows(tray.slides()[0])
    prove every slide: Cell {
      if tray.allows(slide)
          and is_forced(:win(winner), game, tray.after(slide), mover.rival(), slides - 1) {
        game.hand(winner).score == 2
      }
    } by {
      winner_has_two_points(winner, game, tray.after(slide), mover.rival(), slides - 1)
    }
  }
}
