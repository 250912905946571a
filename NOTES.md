# Notes

## Open questions
- **How much does "simply undo" cover?** Here a slide may not go in the direction opposite to the
  previous one, however many tiles it moves, since it would push at least one tile straight back.
  In trial games that banned only the exact reverse, players spoiled nearly every threat by a
  partial undo, and finished under half as many pictures.
- **Whose one-move completion does the computer never overlook?** Both players' (rules 4 and 5).
  When they conflict, its own comes first, even if that slide also finishes your winning picture.

## Rules that always hold
1. The tray always holds the same tiles and exactly one gap.
2. Nobody can undo the previous slide, and the player to move always has a slide to make.
3. Every picture can be made from the tiles in the tray, by legal slides.
4. If the computer can finish its picture in one slide, it does, at every level.
5. Otherwise it never finishes my picture, or leaves it one slide away, if it can avoid that.
6. The two pictures always differ, and nobody holds a picture that the tray already shows.
7. I score exactly when my picture appears, whoever made the slide.
