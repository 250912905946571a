import ./samples { at }

test "both players start equally far from their pictures" {
  distances = Distances.new()
  for seed in 0..500 {
    game = Game.new(random.new(seed), :human, distances)
    expect distances.to(game.human.picture, game.tray) == 2
    expect distances.to(game.computer.picture, game.tray) == 2
  }
}

test "a picture scores for its owner, whoever slides, and is replaced" {
  distances = Distances.new()
  for first in Player.all {
    var game = Game.new(random.new(1), first, distances)
    picture = game.human.picture
    for slide in distances.route(picture, game.tray) {
      expect game.human == Hand { picture, score: 0 }
      mover = game.to_move
      game.play(slide, distances)
      expect game.to_move != mover
    }

    expect game.human.score == 1 and game.human.picture != picture
    expect game.to_move == first and game.slides_left == 58
  }
}

test "a picture that's one slide away is dealt last" {
  expect [1, 5, 3, 2, 4].sorted_by(distance => unfairness(distance)) == [2, 3, 4, 5, 1]
}

test "any picture that's two slides away may be dealt, except the other player's" {
  distances = Distances.new()
  var rng = random.new(1)
  tray = fair_tray(distances, edit rng)
  fair = all_pictures.filter(picture => distances.to(picture, tray) == 2)
  var dealt = Set<Picture>()
  for _ in 0..300 { dealt.add(deal(tray, fair[0], distances, edit rng)) }

  expect dealt == Set.of(fair[1..])
}

fn outcome_of(human: Size, computer: Size, slides_left: Size) -> Outcome? {
  var game = Game.new(random.new(1), :human, Distances.new())
  game.human.score = human
  game.computer.score = computer
  game.slides_left = slides_left
  game.outcome()
}

test outcome_of {
  2, 2, 1  => none
  3, 2, 10 => :won(:human)
  0, 3, 10 => :won(:computer)
  3, 3, 10 => :drawn
  1, 0, 0  => :won(:human)
  1, 2, 0  => :won(:computer)
  0, 0, 0  => :drawn
}

// The tray below shows neither this picture nor its mirror image.
const absent = Picture { first: :mesh, corner: :dots, last: :ring }

// A game in which the computer wants `absent`.
fn holding(picture: Picture, has_flipped: Bool = false) -> Game {
  var tray = Tray.new()
  for name in ["c5", "e5", "e3", "c3"] { tray = tray.after(at(name)) }

  Game {
    tray,
    human: Hand { picture },
    computer: Hand { picture: absent },
    to_move: :human,
    slides_left: slides_per_game,
    has_flipped,
    rng: random.new(1),
  }
}

test "a flip swaps the ends of the player's picture, once" {
  var game = holding(Picture { first: :mesh, corner: :dots, last: :stripes })
  expect game.flip_refusal() is none
  game.flip()
  expect game.human.picture == Picture { first: :stripes, corner: :dots, last: :mesh }
  expect game.computer.picture == absent and game.flip_refusal() == :used
}

test "a flip is refused for its picture, unless it's been used" {
  (picture, refusal) = each(
    (Picture { first: :mesh, corner: :dots, last: :mesh }, FlipRefusal.ends_match),
    (Picture { first: :ring, corner: :dots, last: :mesh }, FlipRefusal.same_as_rival),
    (Picture { first: :ring, corner: :stripes, last: :dots }, FlipRefusal.already_shown),
  )
  expect not picture.is_in(holding(picture).tray)
  expect holding(picture).flip_refusal() == refusal
  expect holding(picture, has_flipped: true).flip_refusal() == :used
}
