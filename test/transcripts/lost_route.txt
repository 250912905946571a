# A hint's route stops at the slide that would lose.
$ tmp/main --seed 550 --second
Two Pictures, One Gap (level normal, seed 550)

Make your picture appear anywhere in the tray, turned any way but not mirrored.
It counts no matter who slid, and you get a new one. The first to make 3 wins,
or whoever is ahead after 30 turns each.

  c2     push that tile, and those in front of it, into the gap
         (but never back against the previous slide)
  flip   turn your picture into its mirror image, once a game
  hint   say how far the pictures are, and the second time, suggest a slide
  try    show where slides would lead, as in try c2 c5
  back   take back your last turn, or several, as in back 3
  review list your turns, and say what you missed
  show   draw the tray again
  help   print these rules
  quit   leave the game

The computer pushes e2 down.

    a   b   c   d   e
  +--------------------+     Your picture, any way up (0 of 3 made)
1 | ..  ##  ()  //  .. |      //  //      ()  //          ()      //
2 | ##  ##  ()  ##     |      ()              //      //  //      //  ()
3 | ..  //  ##  ()  // |
4 | ()  ..  //  ..  ## |     The computer's picture, any way up (0 of 3 made)
5 | //  ()  ()  //  .. |      ..  ##      ()  ..          ()      ##
  +--------------------+      ()              ##      ##  ..      ..  ()

Your slide (30 turns left): a2 b2 c2 d2 e1
> e1
You push e1 down.
The computer pushes a1 right.

    a   b   c   d   e
  +--------------------+     Your picture, any way up (0 of 3 made)
1 |     ..  ##  ()  // |      //  //      ()  //          ()      //
2 | ##  ##  ()  ##  .. |      ()              //      //  //      //  ()
3 | ..  //  ##  ()  // |
4 | ()  ..  //  ..  ## |     The computer's picture, any way up (0 of 3 made)
5 | //  ()  ()  //  .. |      ..  ##      ()  ..          ()      ##
  +--------------------+      ()              ##      ##  ..      ..  ()

Your slide (29 turns left): a2 a3 a4 a5
> a2
You push a2 up.
The computer pushes a5 up.

    a   b   c   d   e
  +--------------------+
1 | ##  ..  ##  ()  // |
2 |[..][##] ()  ##  .. |
3 |[()] //  ##  ()  // |
4 | //  ..  //  ..  ## |
5 |     ()  ()  //  .. |
  +--------------------+

The computer's picture is made!

    a   b   c   d   e
  +--------------------+     Your picture, any way up (0 of 3 made)
1 | ##  ..  ##  ()  // |      //  //      ()  //          ()      //
2 | ..  ##  ()  ##  .. |      ()              //      //  //      //  ()
3 | ()  //  ##  ()  // |
4 | //  ..  //  ..  ## |     The computer's picture, any way up (1 of 3 made)
5 |     ()  ()  //  .. |      ()  ##      ..  ()          ..      ##
  +--------------------+      ..              ##      ##  ()      ()  ..

Your slide (28 turns left): b5 c5 d5 e5
> c5
You push c5 left.
The computer pushes c1 down.

    a   b   c   d   e
  +--------------------+     Your picture, any way up (0 of 3 made)
1 | ##  ..      ()  // |      //  //      ()  //          ()      //
2 | ..  ##  ##  ##  .. |      ()              //      //  //      //  ()
3 | ()  //  ()  ()  // |
4 | //  ..  ##  ..  ## |     The computer's picture, any way up (1 of 3 made)
5 | ()  ()  //  //  .. |      ()  ##      ..  ()          ..      ##
  +--------------------+      ..              ##      ##  ()      ()  ..

Your slide (27 turns left): a1 b1 d1 e1
> b1
You push b1 right.

    a   b   c   d   e
  +--------------------+
1 | ##     [..][()] // |
2 | ..  ##  ## [##] .. |
3 | ()  //  ()  ()  // |
4 | //  ..  ##  ..  ## |
5 | ()  ()  //  //  .. |
  +--------------------+

The computer's picture is made!
The computer pushes b5 up.

    a   b   c   d   e
  +--------------------+     Your picture, any way up (0 of 3 made)
1 | ##  ##  ..  ()  // |      //  //      ()  //          ()      //
2 | ..  //  ##  ##  .. |      ()              //      //  //      //  ()
3 | ()  ..  ()  ()  // |
4 | //  ()  ##  ..  ## |     The computer's picture, any way up (2 of 3 made)
5 | ()      //  //  .. |      //  //      ##  //          ##      //
  +--------------------+      ##              //      //  //      //  ##

Your slide (26 turns left): a5 c5 d5 e5
> hint
Your picture is 3 slides away, and the computer's is 1.
Type hint again for a slide.
Your slide (26 turns left): a5 c5 d5 e5
> hint
Try a5. The computer can't make its picture in reply.
If every slide were yours, d5 would give the computer the game.
Your slide (26 turns left): a5 c5 d5 e5
You left the game. The score is you 0, computer 2.
