# A hint avoids a forced loss that ends with both pictures.
$ tmp/main --seed 365 --level hard --second
Two Pictures, One Gap (level hard, seed 365)

Make your picture appear anywhere in the tray, turned any way but not mirrored.
It counts no matter who slid, and you get a new one. The first to make 3 wins,
or whoever is ahead after 30 turns each.

  c2     push that tile, and those in front of it, into the gap
         (but never back against the previous slide)
  flip   turn your picture into its mirror image, once a game
  hint   say how far the pictures are, and the second time, suggest a slide
  try    show where slides would lead, as in try c2 c5
  back   take back your last turn, or several, as in back 3
  review list your turns, and say what you missed
  show   draw the tray again
  help   print these rules
  quit   leave the game

The computer pushes e5 up.

    a   b   c   d   e
  +--------------------+     Your picture, any way up (0 of 3 made)
1 | ..  ()  ()  //  ## |      ##  ()      ..  ##          ..      ()
2 | ##  //  ..  ..  // |      ..              ()      ()  ##      ##  ..
3 | ##  ()  //  //  .. |
4 | //  ()  ##  ##  .. |     The computer's picture, any way up (0 of 3 made)
5 | ..  ()  ##  ()     |      //  //      ()  //          ()      //
  +--------------------+      ()              //      //  //      //  ()

Your slide (30 turns left): a5 b5 c5 d5
> a5
You push a5 right.
The computer pushes a1 down.

    a   b   c   d   e
  +--------------------+     Your picture, any way up (0 of 3 made)
1 |     ()  ()  //  ## |      ##  ()      ..  ##          ..      ()
2 | ..  //  ..  ..  // |      ..              ()      ()  ##      ##  ..
3 | ##  ()  //  //  .. |
4 | ##  ()  ##  ##  .. |     The computer's picture, any way up (0 of 3 made)
5 | //  ..  ()  ##  () |      //  //      ()  //          ()      //
  +--------------------+      ()              //      //  //      //  ()

Your slide (29 turns left): b1 c1 d1 e1
> b1
You push b1 left.
The computer pushes d1 left.

    a   b   c   d   e
  +--------------------+     Your picture, any way up (0 of 3 made)
1 | ()  ()  //      ## |      ##  ()      ..  ##          ..      ()
2 | ..  //  ..  ..  // |      ..              ()      ()  ##      ##  ..
3 | ##  ()  //  //  .. |
4 | ##  ()  ##  ##  .. |     The computer's picture, any way up (0 of 3 made)
5 | //  ..  ()  ##  () |      //  //      ()  //          ()      //
  +--------------------+      ()              //      //  //      //  ()

Your slide (28 turns left): d2 d3 d4 d5 e1
> e1
You push e1 left.
The computer pushes e5 up.

    a   b   c   d   e
  +--------------------+     Your picture, any way up (0 of 3 made)
1 | ()  ()  //  ##  // |      ##  ()      ..  ##          ..      ()
2 | ..  //  ..  ..  .. |      ..              ()      ()  ##      ##  ..
3 | ##  ()  //  //  .. |
4 | ##  ()  ##  ##  () |     The computer's picture, any way up (0 of 3 made)
5 | //  ..  ()  ##     |      //  //      ()  //          ()      //
  +--------------------+      ()              //      //  //      //  ()

Your slide (27 turns left): a5 b5 c5 d5
> d5
You push d5 right.
The computer pushes b5 right.

    a   b   c   d   e
  +--------------------+     Your picture, any way up (0 of 3 made)
1 | ()  ()  //  ##  // |      ##  ()      ..  ##          ..      ()
2 | ..  //  ..  ..  .. |      ..              ()      ()  ##      ##  ..
3 | ##  ()  //  //  .. |
4 | ##  ()  ##  ##  () |     The computer's picture, any way up (0 of 3 made)
5 | //      ..  ()  ## |      //  //      ()  //          ()      //
  +--------------------+      ()              //      //  //      //  ()

Your slide (26 turns left): a5 b1 b2 b3 b4
> a5
You push a5 right.
The computer pushes a1 down.

    a   b   c   d   e
  +--------------------+     Your picture, any way up (0 of 3 made)
1 |     ()  //  ##  // |      ##  ()      ..  ##          ..      ()
2 | ()  //  ..  ..  .. |      ..              ()      ()  ##      ##  ..
3 | ..  ()  //  //  .. |
4 | ##  ()  ##  ##  () |     The computer's picture, any way up (0 of 3 made)
5 | ##  //  ..  ()  ## |      //  //      ()  //          ()      //
  +--------------------+      ()              //      //  //      //  ()

Your slide (25 turns left): b1 c1 d1 e1
> b1
You push b1 left.
The computer pushes e1 left.

    a   b   c   d   e
  +--------------------+
1 |[()][//] ##  //     |
2 | () [//] ..  ..  .. |
3 | ..  ()  //  //  .. |
4 | ##  ()  ##  ##  () |
5 | ##  //  ..  ()  ## |
  +--------------------+

The computer's picture is made!

    a   b   c   d   e
  +--------------------+     Your picture, any way up (0 of 3 made)
1 | ()  //  ##  //     |      ##  ()      ..  ##          ..      ()
2 | ()  //  ..  ..  .. |      ..              ()      ()  ##      ##  ..
3 | ..  ()  //  //  .. |
4 | ##  ()  ##  ##  () |     The computer's picture, any way up (1 of 3 made)
5 | ##  //  ..  ()  ## |      ##  ..      ##  ##          ##      ..
  +--------------------+      ##              ..      ..  ##      ##  ##

Your slide (24 turns left): e2 e3 e4 e5
> e2
You push e2 up.
The computer pushes e5 up.

    a   b   c   d   e
  +--------------------+     Your picture, any way up (0 of 3 made)
1 | ()  //  ##  //  .. |      ##  ()      ..  ##          ..      ()
2 | ()  //  ..  ..  .. |      ..              ()      ()  ##      ##  ..
3 | ..  ()  //  //  () |
4 | ##  ()  ##  ##  ## |     The computer's picture, any way up (1 of 3 made)
5 | ##  //  ..  ()     |      ##  ..      ##  ##          ##      ..
  +--------------------+      ##              ..      ..  ##      ##  ##

Your slide (23 turns left): a5 b5 c5 d5
> d5
You push d5 right.
The computer pushes a5 right.

    a   b   c   d   e
  +--------------------+
1 | ()  //  ##  //  .. |
2 | ()  //  ..  ..  .. |
3 | ..  ()  //  //  () |
4 | ##  () [##][##] ## |
5 |     ##  // [..] () |
  +--------------------+

The computer's picture is made!

    a   b   c   d   e
  +--------------------+     Your picture, any way up (0 of 3 made)
1 | ()  //  ##  //  .. |      ##  ()      ..  ##          ..      ()
2 | ()  //  ..  ..  .. |      ..              ()      ()  ##      ##  ..
3 | ..  ()  //  //  () |
4 | ##  ()  ##  ##  ## |     The computer's picture, any way up (2 of 3 made)
5 |     ##  //  ..  () |      ..  ..      ##  ..          ##      ..
  +--------------------+      ##              ..      ..  ..      ..  ##

Your slide (22 turns left): a1 a2 a3 a4
> a1
You push a1 down.
The computer pushes c1 left.

    a   b   c   d   e
  +--------------------+     Your picture, any way up (0 of 3 made)
1 | //  ##      //  .. |      ##  ()      ..  ##          ..      ()
2 | ()  //  ..  ..  .. |      ..              ()      ()  ##      ##  ..
3 | ()  ()  //  //  () |
4 | ..  ()  ##  ##  ## |     The computer's picture, any way up (2 of 3 made)
5 | ##  ##  //  ..  () |      ..  ..      ##  ..          ##      ..
  +--------------------+      ##              ..      ..  ..      ..  ##

Your slide (21 turns left): c2 c3 c4 c5 d1 e1
> e1
You push e1 left.
The computer pushes e3 up.

    a   b   c   d   e
  +--------------------+     Your picture, any way up (0 of 3 made)
1 | //  ##  //  ..  .. |      ##  ()      ..  ##          ..      ()
2 | ()  //  ..  ..  () |      ..              ()      ()  ##      ##  ..
3 | ()  ()  //  //     |
4 | ..  ()  ##  ##  ## |     The computer's picture, any way up (2 of 3 made)
5 | ##  ##  //  ..  () |      ..  ..      ##  ..          ##      ..
  +--------------------+      ##              ..      ..  ..      ..  ##

Your slide (20 turns left): a3 b3 c3 d3 e4 e5
> e5
You push e5 up.

    a   b   c   d   e
  +--------------------+
1 | //  ##  //  ..  .. |
2 | ()  //  ..  ..  () |
3 | ()  ()  //  //  ## |
4 | ..  ()  ## [##][()]|
5 | ##  ##  // [..]    |
  +--------------------+

Your picture is made!
The computer pushes a5 right.

    a   b   c   d   e
  +--------------------+     Your picture, any way up (1 of 3 made)
1 | //  ##  //  ..  .. |      ##  ..      //  ##          //      ..
2 | ()  //  ..  ..  () |      //              ..      ..  ##      ##  //
3 | ()  ()  //  //  ## |
4 | ..  ()  ##  ##  () |     The computer's picture, any way up (2 of 3 made)
5 |     ##  ##  //  .. |      ..  ..      ##  ..          ##      ..
  +--------------------+      ##              ..      ..  ..      ..  ##

Your slide (19 turns left): a1 a2 a3 a4
> a2
You push a2 down.
The computer pushes a1 down.

    a   b   c   d   e
  +--------------------+     Your picture, any way up (1 of 3 made)
1 |     ##  //  ..  .. |      ##  ..      //  ##          //      ..
2 | //  //  ..  ..  () |      //              ..      ..  ##      ##  //
3 | ()  ()  //  //  ## |
4 | ()  ()  ##  ##  () |     The computer's picture, any way up (2 of 3 made)
5 | ..  ##  ##  //  .. |      ..  ..      ##  ..          ##      ..
  +--------------------+      ##              ..      ..  ..      ..  ##

Your slide (18 turns left): b1 c1 d1 e1
> b1
You push b1 left.
The computer pushes c1 left.

    a   b   c   d   e
  +--------------------+     Your picture, any way up (1 of 3 made)
1 | ##  //      ..  .. |      ##  ..      //  ##          //      ..
2 | //  //  ..  ..  () |      //              ..      ..  ##      ##  //
3 | ()  ()  //  //  ## |
4 | ()  ()  ##  ##  () |     The computer's picture, any way up (2 of 3 made)
5 | ..  ##  ##  //  .. |      ..  ..      ##  ..          ##      ..
  +--------------------+      ##              ..      ..  ..      ..  ##

Your slide (17 turns left): c2 c3 c4 c5 d1 e1
> c2
You push c2 up.
The computer pushes c4 up.

    a   b   c   d   e
  +--------------------+     Your picture, any way up (1 of 3 made)
1 | ##  //  ..  ..  .. |      ##  ..      //  ##          //      ..
2 | //  //  //  ..  () |      //              ..      ..  ##      ##  //
3 | ()  ()  ##  //  ## |
4 | ()  ()      ##  () |     The computer's picture, any way up (2 of 3 made)
5 | ..  ##  ##  //  .. |      ..  ..      ##  ..          ##      ..
  +--------------------+      ##              ..      ..  ..      ..  ##

Your slide (16 turns left): a4 b4 c5 d4 e4
> b4
You push b4 right.
The computer pushes a4 right.

    a   b   c   d   e
  +--------------------+     Your picture, any way up (1 of 3 made)
1 | ##  //  ..  ..  .. |      ##  ..      //  ##          //      ..
2 | //  //  //  ..  () |      //              ..      ..  ##      ##  //
3 | ()  ()  ##  //  ## |
4 |     ()  ()  ##  () |     The computer's picture, any way up (2 of 3 made)
5 | ..  ##  ##  //  .. |      ..  ..      ##  ..          ##      ..
  +--------------------+      ##              ..      ..  ..      ..  ##

Your slide (15 turns left): a1 a2 a3 a5
> hint
Your picture is 2 slides away, and the computer's is 3.
Type hint again for a slide.
Your slide (15 turns left): a1 a2 a3 a5
> hint
Try a5. The computer can't make its picture in reply.
If every slide were yours, a2 d2 would make your picture.
Your slide (15 turns left): a1 a2 a3 a5
You left the game. The score is you 1, computer 2.
