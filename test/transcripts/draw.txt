# At 2-2, a hint says that it draws, and a review allows playing on.
$ tmp/main --seed 530 --level hard
Two Pictures, One Gap (level hard, seed 530)

Make your picture appear anywhere in the tray, turned any way but not mirrored.
It counts no matter who slid, and you get a new one. The first to make 3 wins,
or whoever is ahead after 30 turns each.

  c2     push that tile, and those in front of it, into the gap
         (but never back against the previous slide)
  flip   turn your picture into its mirror image, once a game
  hint   say how far the pictures are, and the second time, suggest a slide
  try    show where slides would lead, as in try c2 c5
  back   take back your last turn, or several, as in back 3
  review list your turns, and say what you missed
  show   draw the tray again
  help   print these rules
  quit   leave the game

    a   b   c   d   e
  +--------------------+     Your picture, any way up (0 of 3 made)
1 | ()  ()  ()  //  .. |      ()  ..      //  ()          //      ..
2 | ..  ..  ##  ##  // |      //              ..      ..  ()      ()  //
3 | ()  ##  ()  ..     |
4 | ##  //  ..  ##  // |     The computer's picture, any way up (0 of 3 made)
5 | ##  ()  //  ..  // |      //  //      ()  //          ()      //
  +--------------------+      ()              //      //  //      //  ()

Your slide (30 turns left): a3 b3 c3 d3 e1 e2 e4 e5
> e4
You push e4 up.
The computer pushes d4 right.

    a   b   c   d   e
  +--------------------+     Your picture, any way up (0 of 3 made)
1 | ()  ()  ()  //  .. |      ()  ..      //  ()          //      ..
2 | ..  ..  ##  ##  // |      //              ..      ..  ()      ()  //
3 | ()  ##  ()  ..  // |
4 | ##  //  ..      ## |     The computer's picture, any way up (0 of 3 made)
5 | ##  ()  //  ..  // |      //  //      ()  //          ()      //
  +--------------------+      ()              //      //  //      //  ()

Your slide (29 turns left): a4 b4 c4 d1 d2 d3 d5
> a4
You push a4 right.

    a   b   c   d   e
  +--------------------+
1 | ()  ()  ()  //  .. |
2 | ..  ..  ##  ##  // |
3 | ()  ## [()][..] // |
4 |     ## [//] ..  ## |
5 | ##  ()  //  ..  // |
  +--------------------+

Your picture is made!
The computer pushes a2 down.

    a   b   c   d   e
  +--------------------+     Your picture, any way up (1 of 3 made)
1 | ()  ()  ()  //  .. |      ..  //      ##  ..          ##      //
2 |     ..  ##  ##  // |      ##              //      //  ..      ..  ##
3 | ..  ##  ()  ..  // |
4 | ()  ##  //  ..  ## |     The computer's picture, any way up (0 of 3 made)
5 | ##  ()  //  ..  // |      //  //      ()  //          ()      //
  +--------------------+      ()              //      //  //      //  ()

Your slide (28 turns left): a1 b2 c2 d2 e2
> c2
You push c2 left.
The computer pushes e2 left.

    a   b   c   d   e
  +--------------------+
1 | ()  () [()][//] .. |
2 | ..  ##  ## [//]    |
3 | ..  ##  ()  ..  // |
4 | ()  ##  //  ..  ## |
5 | ##  ()  //  ..  // |
  +--------------------+

The computer's picture is made!

    a   b   c   d   e
  +--------------------+     Your picture, any way up (1 of 3 made)
1 | ()  ()  ()  //  .. |      ..  //      ##  ..          ##      //
2 | ..  ##  ##  //     |      ##              //      //  ..      ..  ##
3 | ..  ##  ()  ..  // |
4 | ()  ##  //  ..  ## |     The computer's picture, any way up (1 of 3 made)
5 | ##  ()  //  ..  // |      //  ..      ()  //          ()      ..
  +--------------------+      ()              ..      ..  //      //  ()

Your slide (27 turns left): e1 e3 e4 e5
> e5
You push e5 up.

    a   b   c   d   e
  +--------------------+
1 | ()  ()  ()  //  .. |
2 | ..  ##  ## [//] // |
3 | ..  ##  () [..][##]|
4 | ()  ##  //  ..  // |
5 | ##  ()  //  ..     |
  +--------------------+

Your picture is made!
The computer pushes a5 right.

    a   b   c   d   e
  +--------------------+
1 | ()  ()  ()  //  .. |
2 | ..  ##  ##  //  // |
3 | ..  ##  ()  ..  ## |
4 | ()  ## [//][..] // |
5 |     ## [()] //  .. |
  +--------------------+

The computer's picture is made!

    a   b   c   d   e
  +--------------------+     Your picture, any way up (2 of 3 made)
1 | ()  ()  ()  //  .. |      ..  ##      //  ..          //      ##
2 | ..  ##  ##  //  // |      //              ##      ##  ..      ..  //
3 | ..  ##  ()  ..  ## |
4 | ()  ##  //  ..  // |     The computer's picture, any way up (2 of 3 made)
5 |     ##  ()  //  .. |      //  //      ##  //          ##      //
  +--------------------+      ##              //      //  //      //  ##

Your slide (26 turns left): a1 a2 a3 a4
> a1
You push a1 down.
The computer pushes c1 left.

    a   b   c   d   e
  +--------------------+     Your picture, any way up (2 of 3 made)
1 | ()  ()      //  .. |      ..  ##      //  ..          //      ##
2 | ()  ##  ##  //  // |      //              ##      ##  ..      ..  //
3 | ..  ##  ()  ..  ## |
4 | ..  ##  //  ..  // |     The computer's picture, any way up (2 of 3 made)
5 | ()  ##  ()  //  .. |      //  //      ##  //          ##      //
  +--------------------+      ##              //      //  //      //  ##

Your slide (25 turns left): c2 c3 c4 c5 d1 e1
> e1
You push e1 left.
The computer pushes e3 up.

    a   b   c   d   e
  +--------------------+     Your picture, any way up (2 of 3 made)
1 | ()  ()  //  ..  // |      ..  ##      //  ..          //      ##
2 | ()  ##  ##  //  ## |      //              ##      ##  ..      ..  //
3 | ..  ##  ()  ..     |
4 | ..  ##  //  ..  // |     The computer's picture, any way up (2 of 3 made)
5 | ()  ##  ()  //  .. |      //  //      ##  //          ##      //
  +--------------------+      ##              //      //  //      //  ##

Your slide (24 turns left): a3 b3 c3 d3 e4 e5
> e5
You push e5 up.
The computer pushes b5 right.

    a   b   c   d   e
  +--------------------+     Your picture, any way up (2 of 3 made)
1 | ()  ()  //  ..  // |      ..  ##      //  ..          //      ##
2 | ()  ##  ##  //  ## |      //              ##      ##  ..      ..  //
3 | ..  ##  ()  ..  // |
4 | ..  ##  //  ..  .. |     The computer's picture, any way up (2 of 3 made)
5 | ()      ##  ()  // |      //  //      ##  //          ##      //
  +--------------------+      ##              //      //  //      //  ##

Your slide (23 turns left): a5 b1 b2 b3 b4
> b4
You push b4 down.
The computer pushes b2 down.

    a   b   c   d   e
  +--------------------+     Your picture, any way up (2 of 3 made)
1 | ()  ()  //  ..  // |      ..  ##      //  ..          //      ##
2 | ()      ##  //  ## |      //              ##      ##  ..      ..  //
3 | ..  ##  ()  ..  // |
4 | ..  ##  //  ..  .. |     The computer's picture, any way up (2 of 3 made)
5 | ()  ##  ##  ()  // |      //  //      ##  //          ##      //
  +--------------------+      ##              //      //  //      //  ##

Your slide (22 turns left): a2 b1 c2 d2 e2
> hint
Your picture is 1 slide away, and the computer's is 1.
Type hint again for a slide.
Your slide (22 turns left): a2 b1 c2 d2 e2
> hint
Try e2. It makes both pictures, and draws the game.
Your slide (22 turns left): a2 b1 c2 d2 e2
> a2
You push a2 right.
The computer pushes a5 up.

    a   b   c   d   e
  +--------------------+     Your picture, any way up (2 of 3 made)
1 | ()  ()  //  ..  // |      ..  ##      //  ..          //      ##
2 | ..  ()  ##  //  ## |      //              ##      ##  ..      ..  //
3 | ..  ##  ()  ..  // |
4 | ()  ##  //  ..  .. |     The computer's picture, any way up (2 of 3 made)
5 |     ##  ##  ()  // |      //  //      ##  //          ##      //
  +--------------------+      ##              //      //  //      //  ##

Your slide (21 turns left): b5 c5 d5 e5
> review
1. e4 d4 (0-0)
2. a4 a2 (1-0)
3. c2 e2 (1-1) Missed a block. Better: a1
4. e5 a5 (2-2) Missed a block. Better: e4
5. a1 c1 (2-2)
6. e1 e3 (2-2)
7. e5 b5 (2-2)
8. b4 b2 (2-2)
9. a2 a5 (2-2)
Your slide (21 turns left): b5 c5 d5 e5
> back
Took back 1 turn.

    a   b   c   d   e
  +--------------------+     Your picture, any way up (2 of 3 made)
1 | ()  ()  //  ..  // |      ..  ##      //  ..          //      ##
2 | ()      ##  //  ## |      //              ##      ##  ..      ..  //
3 | ..  ##  ()  ..  // |
4 | ..  ##  //  ..  .. |     The computer's picture, any way up (2 of 3 made)
5 | ()  ##  ##  ()  // |      //  //      ##  //          ##      //
  +--------------------+      ##              //      //  //      //  ##

Your slide (22 turns left): a2 b1 c2 d2 e2
> e2
You push e2 left.

    a   b   c   d   e
  +--------------------+
1 | ()  () [//][..] // |
2 | ()  ##  // [##]    |
3 | ..  ##  () [..][//]|
4 | ..  ##  //  ..  .. |
5 | ()  ##  ##  ()  // |
  +--------------------+

Your picture is made!

    a   b   c   d   e
  +--------------------+
1 | ()  () [//] ..  // |
2 | ()  ## [//][##]    |
3 | ..  ##  ()  ..  // |
4 | ..  ##  //  ..  .. |
5 | ()  ##  ##  ()  // |
  +--------------------+

The computer's picture is made!
It's a draw. The score is you 3, computer 3. Turns taken back: 1.
The game is over. Type review, back or quit.
> review
1. e4 d4 (0-0)
2. a4 a2 (1-0)
3. c2 e2 (1-1) Missed a block. Better: a1
4. e5 a5 (2-2) Missed a block. Better: e4
5. a1 c1 (2-2)
6. e1 e3 (2-2)
7. e5 b5 (2-2)
8. b4 b2 (2-2)
9. e2 (3-3)
The game is over. Type review, back or quit.
