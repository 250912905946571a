// Shows where some slides would lead, without making them.
import ./command { read_slide }
import ./game { Game, Player }
import ./grid
import ./tray { Tray }
import ./view { Style }

// Fails at the first word that it reaches and that isn't a legal slide. Only the tray is moved, so
// this can't give away a picture that's yet to be dealt.
pub fn describe(game: Game, words: Str, style: Style) -> List<Text> {
  var tray = game.tray, mover = game.to_move, slides_left = game.slides_left, lines = List<Text>()
  for word in words.words() {
    pushed = read_slide(word, tray)
    tray = tray.after(pushed)
    way = tray.last_slide else panic("a slide was just made")
    who = if mover == :human { "You" } else { "The computer" }
    lines.push("{who} would push {grid.name(pushed)} {way.name}.")
    mover = mover.rival()
    slides_left -= 1
    if slides_left == 0 or game.scorers(tray) != :nobody { break }
  }

  lines.push("")
  lines + describe_end(game, tray, slides_left == 0, style)
}

fn describe_end(game: Game, tray: Tray, is_last_slide: Bool, style: Style) -> List<Text> {
  scorers = game.scorers(tray)
  players = Player.all.filter(player => scorers.has(player))
  marked = players.flat_map(player => game.hand(player).picture.cells_in(tray))
  var lines = view.draw_tray(tray, marked, style)
  lines.push("")
  for player in players {
    lines.push("{view.possessive(player)} picture would be made.")
  }

  if is_last_slide {
    lines.push("That would be the last slide.")
  } else if players.is_empty() {
    lines.push("Next slides: {view.list_slides(tray.slides())}")
  }

  lines
}
