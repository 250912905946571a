// Draws the tray and the pictures as lines of text.
import ./game { Game, Player, pictures_to_win }
import ./grid { Cell, side }
import ./picture { Picture }
import ./tray { Pattern, Tray }

pub type Style = plain | colored

// Patterns differ in shape as well as color, so that the game reads the same without it.
table mark(pattern: Pattern) -> Str {
  :mesh    => "##"
  :ring    => "()"
  :stripes => "//"
  :dots    => ".."
}

// A background from the terminal's 256 colors.
table color(pattern: Pattern) -> Int {
  :mesh    => 209
  :ring    => 75
  :stripes => 114
  :dots    => 229
}

// Every tile is four columns wide.
fn draw_tile(tile: Pattern?, style: Style, is_marked: Bool = false) -> Text {
  pattern = tile else return "    "
  text = if is_marked { "[{mark(pattern)}]" } else { " {mark(pattern)} " }
  match style {
    :plain => text
    :colored => "\u{1b}[38;5;16;48;5;{color(pattern)}m{text}\u{1b}[0m"
  }
}

// Draws the tray, with brackets around the tiles in `marked`.
pub fn draw_tray(tray: Tray, marked: [Cell], style: Style) -> List<Text> {
  var heading = "   "
  for column in 0..side { heading.add(" {grid.column_name(column)}  ") }

  border = "  +{"----".repeat(side)}+"
  var lines: List<Text> = [heading.trim_end(), border]
  for row in 0..side {
    var line = "{row + 1} |"
    for column in 0..side {
      cell = grid.cell_at(row, column)
      line.add(draw_tile(tray.cells[cell], style, marked.has(cell)))
    }

    lines.push("{line}|")
  }

  lines.push(border)
  lines
}

// Draws the picture all four ways up, side by side, so that nobody has to turn it in their head.
fn draw_picture(picture: Picture, style: Style) -> List<Text> {
  var square: [Pattern?; 4] = [picture.corner, picture.last, none, picture.first]  // Clockwise.
  var top = "", bottom = ""
  for _ in 0..4 {
    top.add("{draw_tile(square[0], style)}{draw_tile(square[1], style)}    ")
    bottom.add("{draw_tile(square[3], style)}{draw_tile(square[2], style)}    ")
    square = [square[3], square[0], square[1], square[2]]
  }

  [top, bottom]
}

pub fn list_slides(slides: [Cell]) -> Text { slides.map(grid.name).sorted().join(" ") }

pub table possessive(player: Player) -> Str {
  :human    => "Your"
  :computer => "The computer's"
}

fn draw_hand(game: Game, player: Player, style: Style) -> List<Text> {
  hand = game.hand(player)
  owner = possessive(player)
  var lines: List<Text> = ["{owner} picture, any way up ({hand.score} of {pictures_to_win} made)"]
  lines.append(draw_picture(hand.picture, style))
  lines
}

// Draws the tray, with both pictures to its right.
pub fn draw_game(game: Game, style: Style) -> List<Text> {
  var panel = draw_hand(game, :human, style)
  panel.push("")
  panel.append(draw_hand(game, :computer, style))

  var lines = draw_tray(game.tray, [], style)
  for at, text in panel { lines[at + 1] = "{lines[at + 1]}     {text}".trim_end() }
  lines
}
