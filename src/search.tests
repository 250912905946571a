import random

// Plain minimax, with every value from the first player's side.
fn model_value(turn: Turn, depth: Int, is_own_move: Bool, distances: Distances) -> Int {
  own = distances.to(turn.own, turn.tray)
  rival = distances.to(turn.rival, turn.tray)
  if own == 0 and rival == 0 { return 0 }
  if own == 0 { return 100 + depth }
  if rival == 0 { return -100 - depth }
  if depth == 1 { return rival - own }

  values = turn.tray.slides().map(slide => {
    model_value(
      Turn { ..turn, tray: turn.tray.after(slide) },
      depth - 1,
      not is_own_move,
      distances,
    )
  })

  best = if is_own_move { values.max() } else { values.min() }
  best else panic("there's always a slide")
}

test "pruning doesn't change a slide's value" {
  distances = Distances.new()
  for seed in 0..20 {
    turn = Turn.new(Game.new(random.new(seed), :computer, distances))
    for slide in turn.tray.slides() {
      next = Turn { ..turn, tray: turn.tray.after(slide) }
      for depth in 1..=5 {
        expect value(turn, slide, depth, distances) == model_value(next, depth, false, distances)
      }
    }
  }
}
