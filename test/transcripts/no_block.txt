# A hint says that no slide blocks.
$ tmp/main --seed 40007 --level hard --second
Two Pictures, One Gap (level hard, seed 40007)

Make your picture appear anywhere in the tray, turned any way but not mirrored.
It counts no matter who slid, and you get a new one. The first to make 3 wins,
or whoever is ahead after 30 turns each.

  c2     push that tile, and those in front of it, into the gap
         (but never back against the previous slide)
  flip   turn your picture into its mirror image, once a game
  hint   say how far the pictures are, and the second time, suggest a slide
  try    show where slides would lead, as in try c2 c5
  back   take back your last turn, or several, as in back 3
  review list your turns, and say what you missed
  show   draw the tray again
  help   print these rules
  quit   leave the game

The computer pushes e2 down.

    a   b   c   d   e
  +--------------------+     Your picture, any way up (0 of 3 made)
1 | ..  ()  //  ..  () |      ()  ()      ..  ()          ..      ()
2 | ..  //  ()  ##     |      ..              ()      ()  ()      ()  ..
3 | ..  ##  ()  ##  // |
4 | ()  ##  //  //  .. |     The computer's picture, any way up (0 of 3 made)
5 | ##  ..  ##  ()  // |      ()  ##      ..  ()          ..      ##
  +--------------------+      ..              ##      ##  ()      ()  ..

Your slide (30 turns left): a2 b2 c2 d2 e1
> h
Your picture is 2 slides away, and the computer's is 1.
Type hint again for a slide.
Your slide (30 turns left): a2 b2 c2 d2 e1
> h
Try e1. No slide keeps the computer's picture out of its reach.
If every slide were yours, e1 a1 would make the computer's picture on the way to yours.
Your slide (30 turns left): a2 b2 c2 d2 e1
> e1
You push e1 down.
The computer pushes b1 right.

    a   b   c   d   e
  +--------------------+
1 | ..      ()  // [..]|
2 | ..  //  () [##][()]|
3 | ..  ##  ()  ##  // |
4 | ()  ##  //  //  .. |
5 | ##  ..  ##  ()  // |
  +--------------------+

The computer's picture is made!

    a   b   c   d   e
  +--------------------+     Your picture, any way up (0 of 3 made)
1 | ..      ()  //  .. |      ()  ()      ..  ()          ..      ()
2 | ..  //  ()  ##  () |      ..              ()      ()  ()      ()  ..
3 | ..  ##  ()  ##  // |
4 | ()  ##  //  //  .. |     The computer's picture, any way up (1 of 3 made)
5 | ##  ..  ##  ()  // |      ..  //      ##  ..          ##      //
  +--------------------+      ##              //      //  ..      ..  ##

Your slide (29 turns left): a1 b2 b3 b4 b5
> review
1. e1 b1 (0-1)
Your slide (29 turns left): a1 b2 b3 b4 b5
You left the game. The score is you 0, computer 1.
