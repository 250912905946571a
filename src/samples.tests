// Helpers that several modules' tests share.
import random
import ./grid { Cell }
import ./tray { Tray }

pub fn at(name: Str) -> Cell { grid.from_name(name) else panic("not a cell") }

// A tray in the middle of a game, so that some slides may be barred.
pub fn tray_in_play(seed: Int) -> Tray {
  var rng = random.new(seed)
  tray = Tray.shuffled(edit rng)
  slides = tray.slides()
  tray.after(slides[rng.below(slides.size)])
}
