// What it means for a game to go as if only the slides that still stand had been typed.
part of session

pub data State { game: Game, computer_rng: random.Rng }

// One turn of a game that has no commands but slides. Only claims call this.
fn after_turn(take state: State, slide: Cell, level: Level, distances: Distances) -> State? {
  if state.game.outcome() is not none or not state.game.tray.allows(slide) { return none }

  state.game.play(slide, distances)
  if state.game.outcome() is none {
    reply = computer.choose(state.game, level, distances, edit state.computer_rng)
    state.game.play(reply, distances)
  }

  state
}

// The state after this many of the turns that still stand.
pub spec fn Session.state_after(self, turns: Int) -> State {
  match @history.get(turns) {
    some(next) => State { game: next.turn.before, computer_rng: next.computer_rng }
    none => State { game: @game, computer_rng: @computer_rng }
  }
}

// The slides that still stand lead from the first state to the present one, with nothing between.
pub spec fn Session.follows_history(self) -> Bool {
  every at in 0..@history.size {
    identical(
      after_turn(@state_after(at), @history[at].turn.slide, @level, @distances),
      some(@state_after(at + 1)),
    )
  }
}

spec fn Session.has_same_play(self, other: Session) -> Bool {
  identical(@game, other.game)
    and identical(@computer_rng, other.computer_rng)
    and identical(@history, other.history)
}
