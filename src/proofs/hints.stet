// What makes a slide worth advising. The claims about hints are stated in these terms.
part of hints

// The slide is sure to win within this many slides, itself included.
spec fn wins_in(game: Game, slide: Cell, slides: Int) -> Bool {
  forces_win(game, slide, :human, slides) or (slides == 2 and judge.clinches(game, slide))
}

spec fn is_win_within(found: Prospect, slides: Int) -> Bool {
  found is :win(fewest) and fewest <= slides
}

spec fn is_no_worse(one: Prospect, other: Prospect) -> Bool {
  match other {
    :win(slides) => is_win_within(one, slides)
    :undecided => one is not :loss(_)
    :loss(slides) => not (one is :loss(fewest) and fewest < slides)
  }
}

spec fn ranks_as_high(one: Rank, other: Rank) -> Bool {
  is_no_worse(one.prospect, other.prospect)
    and (one.prospect != other.prospect or one.is_best or not other.is_best)
}

spec fn rank(game: Game, slide: Cell) -> Rank {
  Rank {
    prospect: if game.tray.allows(slide) { prospect(game, slide) } else { :undecided },
    is_best: judge.is_best(game, slide),
  }
}

spec fn is_promising(game: Game, slide: Cell, distances: Distances) -> Bool {
  is_faultless(game, slide, distances) and every other: Cell {
    if is_faultless(game, other, distances) { ranks_as_high(rank(game, slide), rank(game, other)) }
  }
}

// Why a hint may stray from the computer's rules.
spec fn has_better_reason(game: Game, slide: Cell) -> Bool {
  is_needed_block(game, slide)
    or judge.clinches(game, slide)
    or (game.is_two_all()
      and holds_off_rival(Turn.new(game), slide)
      and any slides: Int { forces_win(game, slide, :human, slides) })
}

spec fn is_needed_block(game: Game, slide: Cell) -> Bool {
  game.human.score < game.computer.score == 2
    and game.slides_left > 1
    and holds_off_rival(Turn.new(game), slide)
    and every other: Cell {
      not (scores(Turn.new(game), other) and holds_off_rival(Turn.new(game), other))
    }
}

// Nothing is looked at beyond this slide.
spec fn ends_search(game: Game, slide: Cell) -> Bool {
  game.tray.allows(slide)
    and (game.slides_left == 1 or force.shows_picture(game, game.tray.after(slide)))
}

// A win or a loss if the slide itself leaves one player alone with three points.
spec fn immediate_prospect(game: Game, slide: Cell) -> Prospect {
  if not game.tray.allows(slide) { return :undecided }

  scorers = game.scorers(game.tray.after(slide))
  if Goal.win(:human).is_met(game, scorers) { return :win(1) }
  if Goal.win(:computer).is_met(game, scorers) { :loss(1) } else { :undecided }
}

proof fn best_slide_can_stand_in(game: Game, sound: Cell, best: Cell) {
  require game.outcome() is none, game.to_move == :human
  require is_sound(Turn.new(game), sound), judge.is_best(game, best)
  claim is_sound(Turn.new(game), best)
    or is_needed_block(game, best)
    or judge.clinches(game, best)
    or (judge.is_best(game, sound)
      and ends_search(game, sound)
      and ends_search(game, best)
      and immediate_prospect(game, sound) == immediate_prospect(game, best))
}

// A slide that a review only excuses does no better than the best ones, unless it plays on at 2-2.
proof fn excused_slide_is_no_better(game: Game, excused: Cell, best: Cell, distances: Distances) {
  require game.outcome() is none, game.to_move == :human
  require is_faultless(game, excused, distances), judge.is_best(game, best)
  claim judge.is_best(game, excused)
    or judge.clinches(game, excused)
    or (ends_search(game, best)
      and ends_search(game, excused)
      and is_no_worse(immediate_prospect(game, best), immediate_prospect(game, excused)))
    or (ends_search(game, best)
      and immediate_prospect(game, best) == :undecided
      and game.is_two_all()
      and holds_off_rival(Turn.new(game), excused))
}

proof fn promising_slide_can_stand_in(
  game: Game,
  sound: Cell,
  advised: Cell,
  distances: Distances,
) {
  require game.outcome() is none, game.to_move == :human
  require is_sound(Turn.new(game), sound), is_promising(game, advised, distances)
  claim is_promising(game, sound, distances)
    or is_sound(Turn.new(game), advised)
    or has_better_reason(game, advised)

  if judge.is_best(game, advised) {
    best_slide_can_stand_in(game, sound, advised)
  } else {
    best = judge.best_slides(game)
    excused_slide_is_no_better(game, advised, best[0], distances)
    prove not is_no_worse(prospect(game, best[0]), prospect(game, advised))
  }
}

proof fn no_win_outranks(
  game: Game,
  advised: Cell,
  other: Cell,
  slides: Int,
  distances: Distances,
) {
  require game.outcome() is none, game.to_move == :human, is_promising(game, advised, distances)
  claim if wins_in(game, other, slides) { is_win_within(prospect(game, advised), slides) }

  if forces_win(game, other, :human, slides) {
    best = judge.best_slides(game)
    judge.forced_win_is_faultless(game, other, slides, best[0], distances)
    prove is_no_worse(prospect(game, advised), prospect(game, best[0]))
  }
}

proof fn a_loss_is_no_win(game: Game, slide: Cell, its: Int) {
  require forces_win(game, slide, :computer, its)
  claim not judge.clinches(game, slide)
  claim every mine: Int { not forces_win(game, slide, :human, mine) }

  tray = game.tray.after(slide)
  force.winner_has_two_points(:computer, game, tray, :computer, its - 1)
  prove every mine: Int {
    if 1 <= mine <= 8 { not forces_win(game, slide, :human, mine) }
  } by {
    force.only_one_can_force(:win(:computer), game, tray, :computer, mine - 1, its - 1)
  }
}

// The computer always makes a sound reply, so what a hint says of a clinch comes true.
pub proof fn clinch_wins(game: Game, slide: Cell, reply: Cell, distances: Distances) {
  require game.outcome() is none, game.to_move == :human, judge.clinches(game, slide)
  require is_sound(Turn.new(game.after(slide, distances)), reply)
  claim game.after(slide, distances).after(reply, distances).outcome() == :won(:human)

  next = game.after(slide, distances)
  prove next.human == game.human and next.computer == game.computer and next.to_move == :computer
  prove scores(Turn.new(next), reply)
  prove game.human.picture.is_in(next.tray.after(reply))
}

// The computer hasn't won, and no reply gives it a winning score.
spec fn survives(game: Game, distances: Distances) -> Bool {
  if game.outcome() is some(outcome) { return outcome != :won(:computer) }
  every reply: Cell {
    if game.tray.allows(reply) { game.after(reply, distances).computer.score < 3 }
  }
}

proof fn blocking_or_winning_survives(game: Game, slide: Cell, distances: Distances) {
  require game.tray.allows(slide), game.outcome() is none, game.to_move == :human
  claim if game.slides_left > 1 and holds_off_rival(Turn.new(game), slide) {
    survives(game.after(slide, distances), distances)
  }

  claim if game.human.score == 2 and game.human.picture.is_in(game.tray.after(slide)) {
    survives(game.after(slide, distances), distances)
  }
}
