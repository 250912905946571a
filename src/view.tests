import random
import ./distances { Distances }

test "a tray has its coordinates, its gap and its marks" {
  expect draw_tray(Tray.new(), [0, 1, 6], :plain) == [
    "    a   b   c   d   e",
    "  +--------------------+",
    "1 |[##][##] ##  ##  ## |",
    "2 | ## [()] ()  ()  () |",
    "3 | ()  ()      //  // |",
    "4 | //  //  //  //  .. |",
    "5 | ..  ..  ..  ..  .. |",
    "  +--------------------+",
  ]
}

test "a picture is drawn clockwise, all four ways up" {
  lines = draw_picture(Picture { first: :mesh, corner: :ring, last: :dots }, :plain)
  expect lines[0].trim_end() == " ()  ..      ##  ()          ##      .."
  expect lines[1].trim_end() == " ##              ..      ..  ()      ()  ##"
}

test "no two patterns look alike" {
  expect Set.of(Pattern.all.map(pattern => draw_tile(pattern, :plain))).size == 4
  expect Set.of(Pattern.all.map(pattern => color(pattern))).size == 4
}

test "color ends with its tile" {
  expect draw_tile(:ring, :colored) == "\u{1b}[38;5;16;48;5;75m () \u{1b}[0m"
}

test "each score is beside its owner's name" {
  distances = Distances.new()
  var game = Game.new(random.new(1), :human, distances)
  for slide in distances.route(game.human.picture, game.tray) { game.play(slide, distances) }

  lines = draw_game(game, :plain)
  expect lines[1].ends_with("Your picture, any way up (1 of 3 made)")
  expect lines[5].ends_with("The computer's picture, any way up (0 of 3 made)")
}

test "each picture is under its owner's name, and it all fits 80 columns" {
  game = Game.new(random.new(1), :human, Distances.new())
  lines = draw_game(game, :plain)
  expect lines[1].ends_with("Your picture, any way up (0 of 3 made)")
  expect lines[2].ends_with(draw_picture(game.human.picture, :plain)[0].trim_end())
  expect lines[5].ends_with("The computer's picture, any way up (0 of 3 made)")
  expect lines[6].ends_with(draw_picture(game.computer.picture, :plain)[0].trim_end())
  expect lines.all(line => line.size <= 80)
}
