// Decides which of the player's slides are best, and what's wrong with the others.
import ./computer { is_one_slide_away }
import ./distances { Distances }
import ./game { Game, Player, pictures_to_win }
import ./grid { Cell }
import ./tray { Tray }

// A trap has to close within this many slides after the player's.
const trap_slides = 3

pub type Fault = missed_point | gave_point | missed_block | trapped

// What one of the player's slides does.
data Merits { scores: Bool, gives_point: Bool, blocks: Bool, is_trap: Bool }

fn merits(game: Game, slide: Cell, distances: Distances) -> Merits {
  proved require game.tray.allows(slide) and game.outcome() is none

  tray = game.tray.after(slide)
  gives_point = game.computer.picture.is_in(tray)
  has_reply = game.after(slide, distances).outcome() is none
  Merits {
    scores: game.human.picture.is_in(tray),
    gives_point,
    blocks: not gives_point and not (has_reply and is_one_slide_away(game.computer.picture, tray)),
    is_trap: can_force(game, tray, :computer, min(trap_slides, game.slides_left - 1)),
  }
}

// However the player answers, the computer's picture can be made within `slides`, and without the
// player's appearing.
fn can_force(game: Game, tray: Tray, mover: Player, slides: Int) -> Bool {
  if game.human.picture.is_in(tray) { return false }
  if game.computer.picture.is_in(tray) { return true }
  if slides <= 0 { return false }

  match mover {
    :computer => tray.slides().any(slide => can_force(game, tray.after(slide), :human, slides - 1))
    :human => tray.slides().all(slide => can_force(game, tray.after(slide), :computer, slides - 1))
  }
}

// The computer's next point would win, even if the player scored first, and some slide stops it. On
// the last slide, though, a point is the only way to catch up.
fn must_block(game: Game, distances: Distances) -> Bool {
  proved require game.outcome() is none

  game.human.score < game.computer.score == pictures_to_win - 1
    and game.slides_left > 1
    and game.tray.slides().any(slide => merits(game, slide, distances).blocks)
}

// The first of the seven groups that a slide is in. Lower is better.
fn Merits.group(self, is_block_needed: Bool) -> Int {
  if @scores and @blocks { return 1 }
  if @scores and not is_block_needed {
    return if @gives_point { 3 } else { 2 }
  }

  if @blocks {
    return if @is_trap { 5 } else { 4 }
  }

  if @gives_point { 7 } else { 6 }
}

pub fn best_slides(game: Game, distances: Distances) -> List<Cell> {
  proved require game.outcome() is none

  is_block_needed = must_block(game, distances)
  slides = game.tray.slides()
  best = slides.map(slide => merits(game, slide, distances).group(is_block_needed)).min()
  slides.filter(slide => merits(game, slide, distances).group(is_block_needed) == best)
}

// Returns none for a best slide, and for one that wins the game.
pub fn fault(game: Game, slide: Cell, distances: Distances) -> Fault? {
  proved require game.tray.allows(slide) and game.outcome() is none

  best = best_slides(game, distances)
  if best.has(slide) or game.after(slide, distances).outcome() == :won(:human) { return none }

  played = merits(game, slide, distances)
  if merits(game, best[0], distances).scores and not played.scores { return :missed_point }
  if played.gives_point { return :gave_point }
  if played.blocks { :trapped } else { :missed_block }
}
