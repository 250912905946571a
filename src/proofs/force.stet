// What it means to force a point or a win, as README.md gives it.
part of force

pub spec fn shows_picture(game: Game, tray: Tray) -> Bool {
  game.human.picture.is_in(tray) or game.computer.picture.is_in(tray)
}

pub spec fn is_forced(goal: Goal, game: Game, tray: Tray, mover: Player, slides: Int) -> Bool {
  decreases max(slides, 0)

  if shows_picture(game, tray) or slides <= 0 { return goal.is_met(game, game.scorers(tray)) }
  if mover == goal.player() {
    any slide: Cell {
      tray.allows(slide) and is_forced(goal, game, tray.after(slide), mover.rival(), slides - 1)
    }
  } else {
    every slide: Cell {
      if tray.allows(slide) {
        is_forced(goal, game, tray.after(slide), mover.rival(), slides - 1)
      }
    }
  }
}

// After the player's slide, `winner` can force a win within this many slides, that one included.
pub spec fn forces_win(game: Game, slide: Cell, winner: Player, slides: Int) -> Bool {
  game.tray.allows(slide)
    and 1 <= slides <= min(8, game.slides_left)
    and is_forced(:win(winner), game, game.tray.after(slide), :computer, slides - 1)
}

// The search moves only the tray, and reads from it just what a real slide does to the scores.
pub proof fn goals_follow_scores(game: Game, slide: Cell, winner: Player, distances: Distances) {
  require game.outcome() is none, game.tray.allows(slide)

  spec next = game.after(slide, distances)
  claim shows_picture(game, next.tray)
    == (next.human.score > game.human.score or next.computer.score > game.computer.score)
  claim Goal.computer_point.is_met(game, game.scorers(next.tray))
    == (next.computer.score > game.computer.score and next.human.score == game.human.score)
  claim Goal.win(winner).is_met(game, game.scorers(next.tray))
    == (next.hand(winner).score == 3 and next.hand(winner.rival()).score < 3)
}

pub proof fn winner_has_two_points(
  winner: Player,
  game: Game,
  tray: Tray,
  mover: Player,
  slides: Int,
) {
  claim if is_forced(:win(winner), game, tray, mover, slides) { game.hand(winner).score == 2 }
  decreases max(slides, 0)

  if slides > 0 {
    prove tray.allows(tray.slides()[0])
    prove every slide: Cell {
      if tray.allows(slide)
          and is_forced(:win(winner), game, tray.after(slide), mover.rival(), slides - 1) {
        game.hand(winner).score == 2
      }
    } by {
      winner_has_two_points(winner, game, tray.after(slide), mover.rival(), slides - 1)
    }
  }
}

// If the player can force a win, the computer can force neither a win nor a point, in any time.
pub proof fn only_one_can_force(
  goal: Goal,
  game: Game,
  tray: Tray,
  mover: Player,
  mine: Int,
  its: Int,
) {
  require goal != :win(:human)
  claim not (is_forced(:win(:human), game, tray, mover, mine)
    and is_forced(goal, game, tray, mover, its))
  decreases max(mine, 0)

  if mine > 0 {
    prove every slide: Cell {
      if tray.allows(slide) {
        not (is_forced(:win(:human), game, tray.after(slide), mover.rival(), mine - 1)
          and is_forced(goal, game, tray.after(slide), mover.rival(), its - 1))
      }
    } by {
      only_one_can_force(goal, game, tray.after(slide), mover.rival(), mine - 1, its - 1)
    }
  }
}
