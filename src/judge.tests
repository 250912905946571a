import ./game { Player }
import ./samples { at, drawable_turns, game_after, sample_turns }

fn fault_after(seed: u64, first: Player, slides: Str, slide: Str) -> Fault? {
  fault(game_after(seed, first, slides), at(slide), Distances.new())
}

test fault_after {
  94, :human, "a1 e1", "e2"                                => none
  94, :human, "a1 e1", "e4"                                => :missed_block
  94, :human, "a1 e1 e4 d4", "d5"                          => :missed_point
  94, :human, "a1 e1 e4 d4 d5 b5", "b4"                    => :trapped
  94, :human, "a1 e1 e4 d4 d5 b5 b4 d4", "d3"              => :gave_point
  395, :computer, "e5 e2 e1 b1 a1 a2 a4 d4 e4 e1 b1", "b5" => :gave_point
  395, :computer, "e5 e2 e1 b1 a1 a2 a4 d4 e4 e1 b1", "a1" => none
}

// The model makes each slide in a real game, and reads the scores.
const model_distances = Distances.new()

fn model_scores(game: Game, slide: Cell) -> Bool {
  game.after(slide, model_distances).human.score > game.human.score
}

fn model_gives(game: Game, slide: Cell) -> Bool {
  game.after(slide, model_distances).computer.score > game.computer.score
}

fn model_replies(game: Game) -> List<Cell> {
  if game.outcome() is none { game.tray.slides() } else { [] }
}

fn model_blocks(game: Game, slide: Cell) -> Bool {
  next = game.after(slide, model_distances)
  not model_gives(game, slide) and not model_replies(next).any(reply => model_gives(next, reply))
}

fn is_sprung(start: Game, now: Game) -> Bool {
  now.computer.score > start.computer.score and now.human.score == start.human.score
}

fn model_is_trap(game: Game, slide: Cell) -> Bool {
  start = game.after(slide, model_distances)
  model_replies(start).any(reply => {
    first = start.after(reply, model_distances)
    answers = model_replies(first)
    is_sprung(start, first)
      or (not answers.is_empty() and answers.all(answer => {
        second = first.after(answer, model_distances)
        is_sprung(start, second)
          or model_replies(second)
            .any(last => is_sprung(start, second.after(last, model_distances)))
      }))
  })
}

fn model_clinches(game: Game, slide: Cell) -> Bool {
  if game.human.score != 2 or game.computer.score >= 2 { return false }
  if model_scores(game, slide) or model_gives(game, slide) { return false }

  next = game.after(slide, model_distances)
  points = model_replies(next).filter(reply => model_gives(next, reply))
  not points.is_empty() and points.all(reply => model_scores(next, reply))
}

// The number of the first group that has any slides, and its slides.
fn model_best(game: Game) -> (Int, List<Cell>) {
  legal = game.tray.slides()
  scoring = legal.filter(slide => model_scores(game, slide))
  blocking = legal.filter(slide => model_blocks(game, slide))
  skips = game.computer.score == 2
    and game.human.score < 2
    and blocking.size > 0
    and game.slides_left != 1
  for index, group in [
    scoring.filter(slide => blocking.has(slide)),
    scoring.filter(slide => not skips and not model_gives(game, slide)),
    scoring.filter(_ => not skips),
    legal.filter(slide => model_clinches(game, slide)),
    blocking.filter(slide => not model_is_trap(game, slide)),
    blocking,
    legal.filter(slide => not model_gives(game, slide)),
  ] {
    if not group.is_empty() { return (index + 1, group) }
  }

  (8, legal)
}

fn model_fault(game: Game, slide: Cell, best: [Cell]) -> Fault? {
  if best.has(slide) or game.after(slide, model_distances).outcome() == :won(:human) { return none }
  if model_clinches(game, slide) { return none }
  is_drawn = game.human.score == 2
    and game.computer.score == 2
    and best.all(other => model_scores(game, other) and model_gives(game, other))
  if is_drawn and model_blocks(game, slide) and not model_is_trap(game, slide) { return none }
  if best.all(other => model_clinches(game, other)) { return :missed_point }
  if best.all(other => model_scores(game, other)) and not model_scores(game, slide) {
    return :missed_point
  }

  if model_gives(game, slide) { return :gave_point }
  if not model_blocks(game, slide) { return :missed_block }
  expect model_is_trap(game, slide)
  :trapped
}

test "the best slides and the faults are those of a plain model" {
  set_time_limit(120s)
  distances = Distances.new()
  var groups = Set<Int>(), faults = Set<Fault>(), excused_wins = 0, passed_points = 0
  for game in sample_turns(150, :careless, distances) + drawable_turns(distances) {
    (group, best) = model_best(game)
    expect best_slides(game) == best
    groups.add(group)
    for slide in game.tray.slides() {
      found = fault(game, slide, distances)
      expect found == model_fault(game, slide, best)
      if found is some(kind) { faults.add(kind) }
      is_won = game.after(slide, model_distances).outcome() == :won(:human)
      excused_wins += Int(found is none and not best.has(slide) and is_won)
      passed_points += Int(group > 3 and model_scores(game, slide))
    }
  }

  expect groups.size == 8 and faults.size == 4 and excused_wins > 0 and passed_points > 0
}
