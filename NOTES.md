# Notes

## Rules that always hold
1. The tray always holds the same tiles and exactly one gap.
2. No slide goes in the direction opposite to the previous one, however many tiles it moves, and the
   player to move always has a slide to make.
3. Every picture can be made from the tiles in the tray, by legal slides.
4. If the computer can finish its picture in one slide, it does, at every level, and without
   finishing mine too if it can. If one of those slides also keeps my picture more than one slide
   away, it makes such a slide. It takes its point even when that gives me the game.
5. Otherwise it never finishes my picture, or leaves it one slide away, if it can avoid that. If it
   has to do one of those, it leaves my picture one slide away.
6. The two pictures always differ, and nobody holds a picture that the tray already shows.
7. I score exactly when my picture appears, whoever made the slide.
8. A hint never advises a slide that gives the computer its winning picture, at once or in reply,
   if some slide blocks it. On the last slide there's no reply, so it takes any point.
9. Whatever I've tried, reviewed, taken back or had refused, and whatever hints I've asked for, the
   game goes exactly as if I'd typed only the slides and the flip that still stand. That includes
   the computer's slides and the later pictures.
10. A review never faults a slide that it lists as better, or one that a hint advises, unless I flip
    after that hint.
11. At most one flip stands in a game, and it changes nothing in the position but my picture.
12. The computer never flips, and neither it, a hint nor a review reckons with a flip that I haven't
    made.
13. A hint never passes up a clinch or a forced win, except for a win that's as quick.
14. The computer pays no heed to the score, and nor does a hint while nobody has two points.
15. The computer, hints and `try` never use or show a picture that's yet to be dealt.

## Other rules
**Scoring**
- One slide can score for both players. Equal scores at the end, even 3 each, are a draw.
- A picture that appears in two places at once scores once.

**Hints**
- Hints start again from the first one after a slide, a flip or a `back`, unless it's refused.
  Nothing else restarts them.
- Among equally good slides, a hint advises the one that the hard computer would make in my place,
  or else the one that its search likes best.
- A hint says so if its route makes the computer's picture too, and gives no route that's longer
  than the slides left in the game. Otherwise the route is cut at any slide, even its last, that
  would leave the computer alone with three points: "If every slide were yours, d5 would give the
  computer the game."
- A hint that clinches is one line, with no route: "Try d4. The computer will take its point, and
  that wins you the game."
- A hint mentions a draw only at 2-2. One that draws says "It makes both pictures, and draws the
  game.", and one that passes up the draw adds "Making your picture now would only draw."

**Flipping and going back**
- A refused flip isn't used up, and gets the first of these reasons that fits: "you've used your
  flip", "it would be the same", "it would be the same as the computer's" and "the tray already
  shows its mirror image".
- A flip alone isn't a turn, so `back` straight after one undoes it and the turn before. If no turn
  stands, `back` or `back 1` says "Took back your flip." and adds nothing to the turns taken back,
  and a larger count is refused.
- The total of turns taken back is left out while it's 0.

**Reviews and `try`**
- A slide is a trap even if it's my own forced answer that would make the computer's picture.
- `try` says "That would be the last slide." only when the slides would run out, and not for a
  winning picture.

**Input**
- Commands ignore case and extra spaces. `h`, `?` and `q` are short for `hint`, `help` and `quit`,
  and an empty line is `show`.
- `back 02` is `back 2`. A word too many, as in `back 1 2` or `review 3`, makes an unknown command.
  After the verdict an unknown command, even `back 0`, only repeats the prompt.
- The end of input leaves the game. The exit code is 0 whoever wins, 1 if input can't be read, and
  2 for a bad option.
