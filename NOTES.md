# Notes

## Open questions
None.

## Rules that always hold
1. The tray always holds the same tiles and exactly one gap.
2. No slide goes in the direction opposite to the previous one, however many tiles it moves, and the
   player to move always has a slide to make.
3. Every picture can be made from the tiles in the tray, by legal slides.
4. If the computer can finish its picture in one slide, it does, at every level, and without
   finishing mine too if it can. If one of those slides also keeps my picture more than one slide
   away, it makes such a slide. It takes its point even when that gives me the game.
5. Otherwise it never finishes my picture, or leaves it one slide away, if it can avoid that. If it
   has to do one of those, it leaves my picture one slide away.
6. The two pictures always differ, and nobody holds a picture that the tray already shows.
7. I score exactly when my picture appears, whoever made the slide.
8. A hint never advises a slide that gives the computer its winning picture, at once or in reply,
   if some slide blocks it. On the last slide there's no reply, so it takes any point.
9. Whatever I've tried, reviewed or taken back, the game, including the computer's slides and later
   pictures, goes exactly as if I'd typed only the slides and the flip that still stand.
10. A review never faults the slide that a hint advises, or one that it lists as better. Advice from
    before a flip no longer counts.
11. At most one flip stands in a game, and it changes nothing in the position but my picture.
12. A game without a flip goes as it would if there were no such command. The computer never flips,
    and neither it, a hint nor a review reckons with a flip that I haven't made.
13. A hint never passes up a clinch or a forced win, except for a win that's as quick.
14. The computer pays no heed to the score, and nor does a hint while nobody has two points.

## Other rules
- Both players start two slides from their pictures. A later picture is also two slides away, or the
  nearest there is beyond that. It's one slide away only if there's no other to deal.
- One slide can score for both players. Equal scores at the end, even 3 each, are a draw.
- A picture that appears in two places at once scores once.
- The computer doesn't know which pictures will be dealt next.
- Hints and refused lines cost no turn, and don't change how the computer plays.
- A clinch counts as a win in two slides. Among equally good slides, a hint advises the one that the
  hard computer would make in my place, or else the one that its search likes best.
- A hint's route is a shortest one. The hint says so if it makes the computer's picture too, and
  gives no route that's longer than the slides left in the game. Otherwise it's cut at any slide,
  even its last, that would leave the computer alone with three points: "If every slide were yours,
  d5 would give the computer the game." Pictures that are yet to be dealt don't count toward that.
- When the best slides clinch, a hint is one line, with no route: "Try d4. The computer will take its
  point, and that wins you the game." The last slide has no reply, so it can't clinch.
- At 2-2, a hint that draws says "It makes both pictures, and draws the game.", and one that passes
  up the draw adds "Making your picture now would only draw." At other scores it mentions no draw.
- A flip that would break rule 6 is refused with "it would be the same as the computer's" or "the
  tray already shows its mirror image". Those come after the other two reasons, and like them don't
  use the flip up.
- A flip restarts the hints. `try`, `review`, a refused `back` and a refused flip don't.
- A flip alone isn't a turn to take back. `back` straight after one undoes it and the turn before.
  If no turn stands, `back` or `back 1` says "Took back your flip.", restarts the hints, and adds
  nothing to the turns taken back. A larger count is refused.
- A review gives no note to any slide of mine that ends the game with my win, even a last slide that
  passed up a point.
- `try` says "That would be the last slide." only when the slides would run out, and not for a
  winning picture. It never shows a picture that's yet to be dealt.
- A slide is a trap even if it's my own forced answer that would make the computer's picture.
- The total of turns taken back is left out while it's 0.
- Commands ignore case and extra spaces. `h`, `?` and `q` are short for `hint`, `help` and `quit`,
  and an empty line is `show`.
- `back 02` is `back 2`. A word too many, as in `back 1 2` or `review 3`, makes an unknown command.
  After the verdict an unknown command, even `back 0`, only repeats the prompt.
- The end of input leaves the game. The exit code is 0 whoever wins, 1 if input can't be read, and
  2 for a bad option.
