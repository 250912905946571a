// What it means for a game to go as if only the slides and the flip that stand had been typed.
part of session

pub data State { game: Game, computer_rng: random.Rng }

// The game that a turn's slide is made in, or none if its flip isn't allowed. Only claims call
// this.
fn after_any_flip(take game: Game, has_flip: Bool) -> Game? {
  if not has_flip { return game }
  if game.outcome() is not none or game.flip_refusal() is not none { return none }

  game.flip()
  game
}

// The player's slide and any reply, with no other commands. Only claims call this.
fn after_turn(take state: State, slide: Cell, level: Level, distances: Distances) -> State? {
  claim if result is some(next) { next.game.has_flipped == old state.game.has_flipped }

  if state.game.outcome() is not none or not state.game.tray.allows(slide) { return none }

  state.game.play(slide, distances)
  if state.game.outcome() is none {
    reply = computer.choose(state.game, level, distances, edit state.computer_rng)
    state.game.play(reply, distances)
  }

  state
}

// The state after this many of the turns that still stand, and before any flip in the next.
pub spec fn Session.state_after(self, turns: Int) -> State {
  match @history.get(turns) {
    some(next) => State { game: next.turn.start, computer_rng: next.computer_rng }
    none => State { game: @turn_start, computer_rng: @computer_rng }
  }
}

// The slides and the flip that still stand lead from the first state to the present one, with
// nothing between.
pub spec fn Session.follows_history(self) -> Bool {
  not @state_after(0).game.has_flipped
    and (every at in 0..@history.size { @follows_turn(at) })
    and identical(after_any_flip(@turn_start, @game.has_flipped_since(@turn_start)), some(@game))
}

spec fn Session.follows_turn(self, at: Int) -> Bool {
  turn = @history.get(at)?.turn else return false
  start = @state_after(at)
  identical(after_any_flip(start.game, turn.has_flip()), some(turn.before))
    and identical(
      after_turn(State { ..start, game: turn.before }, turn.slide, @level, @distances),
      some(@state_after(at + 1)),
    )
}

// The flip counts as used just while one stands, so going back past it frees it again.
pub proof fn at_most_one_flip_stands(session: Session) {
  require session.follows_history()
  claim count_flips(session.history) + Int(session.game.has_flipped_since(session.turn_start))
    == Int(session.game.has_flipped)

  flips_are_remembered(session, session.history.size)
}

proof fn flips_are_remembered(session: Session, turns: Int) {
  require session.follows_history(), 0 <= turns <= session.history.size
  claim count_flips(session.history[..turns]) == Int(session.state_after(turns).game.has_flipped)

  if turns > 0 { flips_are_remembered(session, turns - 1) }
}

spec fn count_flips(history: [Checkpoint]) -> Int {
  history.count(checkpoint => checkpoint.turn.has_flip())
}

spec fn Session.has_same_play(self, other: Session) -> Bool {
  identical(@game, other.game)
    and identical(@computer_rng, other.computer_rng)
    and identical(@history, other.history)
    and identical(@turn_start, other.turn_start)
}
