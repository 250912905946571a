# A flip to the computer's picture is refused, and doesn't restart the hints.
$ tmp/main --seed 16
Two Pictures, One Gap (level normal, seed 16)

Make your picture appear anywhere in the tray, turned any way but not mirrored.
It counts no matter who slid, and you get a new one. The first to make 3 wins,
or whoever is ahead after 30 turns each.

  c2     push that tile, and those in front of it, into the gap
         (but never back against the previous slide)
  flip   turn your picture into its mirror image, once a game
  hint   say how far the pictures are, and the second time, suggest a slide
  try    show where slides would lead, as in try c2 c5
  back   take back your last turn, or several, as in back 3
  review list your turns, and say what you missed
  show   draw the tray again
  help   print these rules
  quit   leave the game

    a   b   c   d   e
  +--------------------+     Your picture, any way up (0 of 3 made)
1 | ..      ..  ()  ## |      ..  ()      ..  ..          ..      ()
2 | ##  ##  //  //  ## |      ..              ()      ()  ..      ..  ..
3 | ##  ()  ()  //  .. |
4 | ..  //  //  ..  () |     The computer's picture, any way up (0 of 3 made)
5 | ()  //  ()  ##  .. |      ..  ..      ()  ..          ()      ..
  +--------------------+      ()              ..      ..  ..      ..  ()

Your slide (30 turns left): a1 b2 b3 b4 b5 c1 d1 e1
> hint
Your picture is 2 slides away, and the computer's is 2.
Type hint again for a slide.
Your slide (30 turns left): a1 b2 b3 b4 b5 c1 d1 e1
> flip
You can't flip your picture: it would be the same as the computer's.
Your slide (30 turns left): a1 b2 b3 b4 b5 c1 d1 e1
> hint
Try a1. The computer can't make its picture in reply.
If every slide were yours, d1 d4 would make your picture.
Your slide (30 turns left): a1 b2 b3 b4 b5 c1 d1 e1
> b1
You can't push b1: that's the gap.
Your slide (30 turns left): a1 b2 b3 b4 b5 c1 d1 e1
> a2
You can't push a2: it isn't in the gap's row or column.
Your slide (30 turns left): a1 b2 b3 b4 b5 c1 d1 e1
> review
No turns yet.
Your slide (30 turns left): a1 b2 b3 b4 b5 c1 d1 e1
> back
You can't go back that far.
Your slide (30 turns left): a1 b2 b3 b4 b5 c1 d1 e1
> quit
You left the game. The score is you 0, computer 0.
