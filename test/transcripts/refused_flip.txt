# A refused flip is kept for a later picture.
$ tmp/main --seed 25 --level easy
Two Pictures, One Gap (level easy, seed 25)

Make your picture appear anywhere in the tray, turned any way but not mirrored.
It counts no matter who slid, and you get a new one. The first to make 3 wins,
or whoever is ahead after 30 turns each.

  c2     push that tile, and those in front of it, into the gap
         (but never back against the previous slide)
  flip   turn your picture into its mirror image, once a game
  hint   say how far the pictures are, and the second time, suggest a slide
  try    show where slides would lead, as in try c2 c5
  back   take back your last turn, or several, as in back 3
  review list your turns, and say what you missed
  show   draw the tray again
  help   print these rules
  quit   leave the game

    a   b   c   d   e
  +--------------------+     Your picture, any way up (0 of 3 made)
1 | ()  ()  ()  ##  .. |      ()  ()      ()  ()          ()      ()
2 | ##  ..  //  ##  // |      ()              ()      ()  ()      ()  ()
3 | //  //  ..  ..  () |
4 |     ..  ..  //  // |     The computer's picture, any way up (0 of 3 made)
5 | ()  ##  ##  ()  ## |      ..  ()      ..  ..          ..      ()
  +--------------------+      ..              ()      ()  ..      ..  ..

Your slide (30 turns left): a1 a2 a3 a5 b4 c4 d4 e4
> flip
You can't flip your picture: it would be the same.
Your slide (30 turns left): a1 a2 a3 a5 b4 c4 d4 e4
> a1
You push a1 down.
The computer pushes b1 left.

    a   b   c   d   e
  +--------------------+     Your picture, any way up (0 of 3 made)
1 | ()      ()  ##  .. |      ()  ()      ()  ()          ()      ()
2 | ()  ..  //  ##  // |      ()              ()      ()  ()      ()  ()
3 | ##  //  ..  ..  () |
4 | //  ..  ..  //  // |     The computer's picture, any way up (0 of 3 made)
5 | ()  ##  ##  ()  ## |      ..  ()      ..  ..          ..      ()
  +--------------------+      ..              ()      ()  ..      ..  ..

Your slide (29 turns left): b2 b3 b4 b5 c1 d1 e1
> d1
You push d1 left.

    a   b   c   d   e
  +--------------------+
1 |[()][()] ##      .. |
2 |[()] ..  //  ##  // |
3 | ##  //  ..  ..  () |
4 | //  ..  ..  //  // |
5 | ()  ##  ##  ()  ## |
  +--------------------+

Your picture is made!
The computer pushes d5 up.

    a   b   c   d   e
  +--------------------+     Your picture, any way up (1 of 3 made)
1 | ()  ()  ##  ##  .. |      //  ()      //  //          //      ()
2 | ()  ..  //  ..  // |      //              ()      ()  //      //  //
3 | ##  //  ..  //  () |
4 | //  ..  ..  ()  // |     The computer's picture, any way up (0 of 3 made)
5 | ()  ##  ##      ## |      ..  ()      ..  ..          ..      ()
  +--------------------+      ..              ()      ()  ..      ..  ..

Your slide (28 turns left): a5 b5 c5 e5
> flip
You flip your picture.

    a   b   c   d   e
  +--------------------+     Your picture, any way up (1 of 3 made)
1 | ()  ()  ##  ##  .. |      //  //      ()  //          ()      //
2 | ()  ..  //  ..  // |      ()              //      //  //      //  ()
3 | ##  //  ..  //  () |
4 | //  ..  ..  ()  // |     The computer's picture, any way up (0 of 3 made)
5 | ()  ##  ##      ## |      ..  ()      ..  ..          ..      ()
  +--------------------+      ..              ()      ()  ..      ..  ..

Your slide (28 turns left): a5 b5 c5 e5
> hint
Your picture is 2 slides away, and the computer's is 2.
Type hint again for a slide.
Your slide (28 turns left): a5 b5 c5 e5
> review
1. a1 b1 (0-0)
2. d1 d5 (1-0)
Your slide (28 turns left): a5 b5 c5 e5
You left the game. The score is you 1, computer 0.
