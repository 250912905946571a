# Notes

## Open questions
- **How much does "simply undo" cover?** Here a slide may not go in the direction opposite to the
  previous one, however many tiles it moves, since it would push at least one tile straight back.
  In trial games that banned only the exact reverse, players spoiled nearly every threat by a
  partial undo, and finished under half as many pictures.
- **Whose one-move completion does the computer never overlook?** Both players' (rules 4 and 5).
  When they conflict, its own comes first, even if that slide finishes your winning picture or
  leaves it one slide away. That gives away about 1 trial game in 120 that a block would have kept
  going. For an example, play `d2 e1 a3 e3 e1 a1 a4 b2` with `--seed 864 --level easy`. It could
  block there, as hints do (rule 8), but then it would pass up a one-move completion of its own.

## Rules that always hold
1. The tray always holds the same tiles and exactly one gap.
2. Nobody can undo the previous slide, and the player to move always has a slide to make.
3. Every picture can be made from the tiles in the tray, by legal slides.
4. If the computer can finish its picture in one slide, it does, at every level, and without
   finishing mine too if it can. If one of those slides also keeps my picture more than one slide
   away, it makes such a slide.
5. Otherwise it never finishes my picture, or leaves it one slide away, if it can avoid that. If it
   has to do one of those, it leaves my picture one slide away.
6. The two pictures always differ, and nobody holds a picture that the tray already shows.
7. I score exactly when my picture appears, whoever made the slide.
8. A hint never advises a slide that gives the computer its winning picture, at once or in reply,
   if some slide blocks it. On the last slide there's no reply, so it takes any point.

## Other rules
- Both players start two slides from their pictures. A later picture is also two slides away, or the
  nearest there is beyond that. It's one slide away only if there's no other to deal.
- One slide can score for both players. Equal scores at the end, even 3 each, are a draw.
- A picture that appears in two places at once scores once.
- The computer doesn't know which pictures will be dealt next.
- Hints and refused lines cost no turn, and don't change how the computer plays.
- A hint's route is a shortest one. The hint says so if it makes the computer's picture too, and
  gives no route that's longer than the slides left in the game.
- Commands ignore case and surrounding spaces. `h`, `?` and `q` are short for `hint`, `help` and
  `quit`, and an empty line is `show`.
- The end of input leaves the game. The exit code is 0 whoever wins, 1 if input can't be read, and
  2 for a bad option.
