import ./picture { all_pictures }
import ./samples { tray_in_play }

test "any three tiles can be brought together, wherever they and the gap are" {
  expect Distances.new().slides.count(distance => distance != unreached) == 25 * 24 * 23 * 22
}

test "the check refuses an entry that's too small, too large or unreached" {
  var slides = Distances.new().slides
  for index in 0..table_size by 997 {
    position = Position.at(index)
    right = slides[index]
    expect position.index() == index and passes_check(slides, position)
    for wrong in [right -% 1, right +% 1, unreached].filter(distance => distance != right) {
      slides[index] = wrong
      expect not passes_check(slides, position)
    }

    slides[index] = right
  }
}

test "every picture has a route of legal slides that ends by making it" {
  distances = Distances.new()
  for start in [Tray.new(), tray_in_play(1), tray_in_play(2), tray_in_play(3), tray_in_play(4)] {
    for picture in all_pictures {
      var tray = start
      for slide in distances.route(picture, start) {
        expect tray.allows(slide) and not picture.is_in(tray)
        tray = tray.after(slide)
      }

      expect picture.is_in(tray)
    }
  }
}

fn can_make(picture: Picture, tray: Tray, slides: Int) -> Bool {
  if picture.is_in(tray) { return true }
  slides > 0 and tray.slides().any(slide => can_make(picture, tray.after(slide), slides - 1))
}

test "distances agree with trying every sequence of slides" {
  distances = Distances.new()
  for tray in List.filled_by(20, seed => tray_in_play(seed)) + [Tray.new()] {
    for picture in all_pictures {
      for slides in 0..=4 {
        expect (distances.to(picture, tray) <= slides) == can_make(picture, tray, slides)
      }
    }
  }
}
