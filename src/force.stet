// Works out what a player can make sure of, against any legal slides. Nobody knows the pictures
// that are yet to be dealt, so a line of play ends at the first slide that makes one.
part proofs/force

import ./distances { Distances }
import ./game { Game, Player, Scorers }
import ./grid { Cell }
import ./tray { Tray }

// A forced win has to come within this many slides, the player's first one included.
const horizon = 8

// What the next slide to make any picture has to bring about.
pub type Goal = computer_point | win(Player)

fn Goal.player(self) -> Player {
  match self {
    :computer_point => :computer
    :win(player) => player
  }
}

pub fn Goal.is_met(self, game: Game, scorers: Scorers) -> Bool {
  match self {
    :computer_point => scorers == :only(:computer)
    :win(player) =>
      reaches_three(game, player, scorers) and not reaches_three(game, player.rival(), scorers)
  }
}

fn reaches_three(game: Game, player: Player, scorers: Scorers) -> Bool {
  game.hand(player).is_one_point_from_winning() and scorers.has(player)
}

// However the other player answers, the goal can be met within `slides`.
pub fn can_force(goal: Goal, game: Game, tray: Tray, mover: Player, slides: Int) -> Bool {
  claim result == is_forced(goal, game, tray, mover, slides)

  scorers = game.scorers(tray)
  if scorers != :nobody { return goal.is_met(game, scorers) }
  if slides <= 0 { return false }

  is_defending = mover != goal.player()
  choices = tray.slides()
  for at, slide in choices {
    invariant every seen in choices[..at] {
      is_forced(goal, game, tray.after(seen), mover.rival(), slides - 1) == is_defending
    }

    is_forcing = can_force(goal, game, tray.after(slide), mover.rival(), slides - 1)
    if is_forcing and not is_defending { return true }
    if is_defending and not is_forcing { return false }
  }

  is_defending
}

// The fewest slides in which `winner` can force a win, counting this one of the player's.
pub fn slides_to_win(game: Game, slide: Cell, winner: Player) -> Int? {
  proved require game.tray.allows(slide)
  claim if result is some(fewest) { forces_win(game, slide, winner, fewest) }
  claim result is none or game.hand(winner).score == 2
  claim every slides: Int {
    if forces_win(game, slide, winner, slides) { result is some(fewest) and fewest <= slides }
  }

  prove every slides: Int {
    if forces_win(game, slide, winner, slides) { game.hand(winner).score == 2 }
  } by {
    winner_has_two_points(winner, game, game.tray.after(slide), :computer, slides - 1)
  }

  if not game.hand(winner).is_one_point_from_winning() { return none }

  tray = game.tray.after(slide)
  for later in 0..min(horizon, game.slides_left) {
    if can_force(:win(winner), game, tray, :computer, later) { return later + 1 }
  }

  none
}
