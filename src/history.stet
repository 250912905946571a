// The commands that change a session's game, and the record that lets them be taken back.
part of session

// A turn, and the computer's random numbers from before it. With the game from before it, which
// holds those for later deals, they're all that decides how play goes on.
data Checkpoint { turn: PlayedTurn, before_flip: Game?, computer_rng: random.Rng }

fn Session.play_turn(edit self, word: Str) {
  proved require @game.outcome() is none and @game.to_move == :human
  proved require @follows_history()
  claim @follows_history() and identical(@state_after(0), (old self).state_after(0))

  pushed = read_slide(word, @game.tray) catch refused {
    @say(refused.message)
    return @prompt()
  }

  before = @game
  computer_rng = @computer_rng
  @slide(pushed)
  reply = @advance()
  has_flip = @before_flip is not none
  turn = PlayedTurn { has_flip, before, slide: pushed, reply, after: @game }
  @history.push(Checkpoint { turn, before_flip: @before_flip.take(), computer_rng })
}

fn Session.flip(edit self) {
  proved require @game.outcome() is none and @game.to_move == :human
  proved require @follows_history()
  claim @follows_history() and identical(@state_after(0), (old self).state_after(0))
  claim identical(@history, old @history) and identical(@computer_rng, old @computer_rng)
  claim if (old @game).flip_refusal() is none {
    @game.has_flipped
  } else {
    @has_same_play(old self)
  }

  if @game.flip_refusal() is some(refusal) { return @say(wording.flip_refused(refusal)) }

  @before_flip = @game
  @game.flip()
  @was_nudged = false
  @say(wording.flipped)
  @say_position()
}

fn Session.go_back(edit self, turns: TurnCount) {
  proved require @follows_history()
  claim @follows_history() and identical(@state_after(0), (old self).state_after(0))
  claim @history.size == old @history.size - (if turns <= old @history.size { turns } else { 0 })
  claim identical(@history[..], (old @history)[..@history.size])
  claim if turns <= old @history.size {
    identical(@game, (old self).state_after(@history.size).game) and @before_flip is none
  } else if turns == 1 {
    identical(@game, (old self).state_after(0).game) and @before_flip is none
  } else {
    @has_same_play(old self)
  }

  if turns == 1 and @history.is_empty() and @before_flip.take() is some(unflipped) {
    @game = unflipped
    @was_nudged = false
    @say(wording.took_back_flip)
    return @say_position()
  }

  if turns > @history.size { return @say(wording.too_far_back) }

  kept = @history.size - turns
  @game = @history[kept].before_flip else @history[kept].turn.before
  @before_flip = none
  @computer_rng = @history[kept].computer_rng
  @history.truncate(kept)
  @turns_taken_back += turns
  @was_nudged = false
  @say(wording.took_back(turns))
  @say_position()
}
