import ./samples { at }

test "following the advice beats the easy computer, and its promises come true" {
  distances = Distances.new()
  var game = Game.new(random.new(2), :human, distances), rng = random.new(2)
  while game.outcome() is none {
    before = game
    is_close = nudge(game, distances)[0].starts_with("Your picture is 1 slide away")
    line = advice(game, distances)[0]
    game.play(at(line[4..6]), distances)
    expect is_close == (game.human.score > before.human.score)
    expect is_close == line.contains("It makes your picture")

    if game.outcome() is none {
      game.play(computer.choose(game, :easy, distances, edit rng), distances)
    }

    if line.contains("can't make its picture") { expect game.computer == before.computer }
  }

  expect game.outcome() == :won(:human)
}
