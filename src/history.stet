// The commands that change a session's game, and the record that lets them be taken back.
part of session

// A turn, and the computer's random numbers from before it. With the game as it began, which
// holds those for later deals, they're all that decides how play goes on.
data Checkpoint { turn: PlayedTurn, computer_rng: random.Rng }

fn Session.play_turn(edit self, word: Str) {
  proved require @game.outcome() is none and @game.to_move == :human
  proved require @follows_history()
  claim @follows_history() and identical(@state_after(0), (old self).state_after(0))

  pushed = read_slide(word, @game.tray) catch refused {
    @say(refused.message)
    return @prompt()
  }

  start = @turn_start
  before = @game
  computer_rng = @computer_rng
  @slide(pushed)
  reply = @advance()
  turn = PlayedTurn { start, before, slide: pushed, reply, after: @game }
  @history.push(Checkpoint { turn, computer_rng })
}

fn Session.flip(edit self) {
  proved require @game.outcome() is none and @game.to_move == :human
  proved require @follows_history()
  claim @follows_history() and identical(@state_after(0), (old self).state_after(0))
  claim identical(@history, old @history) and identical(@computer_rng, old @computer_rng)
  claim if (old @game).flip_refusal() is none {
    @game.has_flipped
  } else {
    @has_same_play(old self)
  }

  if @game.flip_refusal() is some(refusal) { return @say(wording.flip_refused(refusal)) }

  @game.flip()
  @was_nudged = false
  @say(wording.flipped)
  @say_position()
}

// A flip alone isn't a turn, so it's undone along with the turns before it. Only when there are
// none is it taken back by itself.
fn Session.go_back(edit self, turns: TurnCount) {
  proved require @follows_history()
  claim @follows_history() and identical(@state_after(0), (old self).state_after(0))
  claim @history.size == old @history.size - (if turns <= old @history.size { turns } else { 0 })
  claim identical(@history[..], (old @history)[..@history.size])
  claim if turns <= old @history.size {
    identical(@game, (old self).state_after(@history.size).game) and identical(@game, @turn_start)
  } else if turns == 1 {
    identical(@game, (old self).state_after(0).game) and identical(@game, @turn_start)
  } else {
    @has_same_play(old self)
  }

  if turns <= @history.size {
    kept = @history.size - turns
    @turn_start = @history[kept].turn.start
    @computer_rng = @history[kept].computer_rng
    @history.truncate(kept)
    @turns_taken_back += turns
    @say(wording.took_back(turns))
  } else if turns == 1 and @game.has_flipped_since(@turn_start) {
    @say(wording.took_back_flip)
  } else {
    return @say(wording.too_far_back)
  }

  @game = @turn_start
  @was_nudged = false
  @say_position()
}
