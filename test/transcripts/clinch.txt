# A hint advises a clinch, and a review faults passing it up.
$ tmp/main --seed 553
Two Pictures, One Gap (level normal, seed 553)

Make your picture appear anywhere in the tray, turned any way but not mirrored.
It counts no matter who slid, and you get a new one. The first to make 3 wins,
or whoever is ahead after 30 turns each.

  c2     push that tile, and those in front of it, into the gap
         (but never back against the previous slide)
  flip   turn your picture into its mirror image, once a game
  hint   say how far the pictures are, and the second time, suggest a slide
  try    show where slides would lead, as in try c2 c5
  back   take back your last turn, or several, as in back 3
  review list your turns, and say what you missed
  show   draw the tray again
  help   print these rules
  quit   leave the game

    a   b   c   d   e
  +--------------------+     Your picture, any way up (0 of 3 made)
1 | ##  ()  //  ..  ## |      ()  //      ()  ()          ()      //
2 | ()  ..  ()  ##  () |      ()              //      //  ()      ()  ()
3 | //  ..  ..  ..  ## |
4 | ##  //  //  ..  () |     The computer's picture, any way up (0 of 3 made)
5 | //  //  ()      ## |      ()  ##      ()  ()          ()      ##
  +--------------------+      ()              ##      ##  ()      ()  ()

Your slide (30 turns left): a5 b5 c5 d1 d2 d3 d4 e5
> e5
You push e5 left.
The computer pushes e3 down.

    a   b   c   d   e
  +--------------------+     Your picture, any way up (0 of 3 made)
1 | ##  ()  //  ..  ## |      ()  //      ()  ()          ()      //
2 | ()  ..  ()  ##  () |      ()              //      //  ()      ()  ()
3 | //  ..  ..  ..     |
4 | ##  //  //  ..  ## |     The computer's picture, any way up (0 of 3 made)
5 | //  //  ()  ##  () |      ()  ##      ()  ()          ()      ##
  +--------------------+      ()              ##      ##  ()      ()  ()

Your slide (29 turns left): a3 b3 c3 d3 e1 e2
> e2
You push e2 down.
The computer pushes c2 right.

    a   b   c   d   e
  +--------------------+     Your picture, any way up (0 of 3 made)
1 | ##  ()  //  ..  ## |      ()  //      ()  ()          ()      //
2 | ()  ..      ()  ## |      ()              //      //  ()      ()  ()
3 | //  ..  ..  ..  () |
4 | ##  //  //  ..  ## |     The computer's picture, any way up (0 of 3 made)
5 | //  //  ()  ##  () |      ()  ##      ()  ()          ()      ##
  +--------------------+      ()              ##      ##  ()      ()  ()

Your slide (28 turns left): a2 b2 c1 c3 c4 c5
> a2
You push a2 right.

    a   b   c   d   e
  +--------------------+
1 | ## [()][//] ..  ## |
2 |    [()] ..  ()  ## |
3 | //  ..  ..  ..  () |
4 | ##  //  //  ..  ## |
5 | //  //  ()  ##  () |
  +--------------------+

Your picture is made!
The computer pushes a1 down.

    a   b   c   d   e
  +--------------------+
1 |    [()] //  ..  ## |
2 |[##][()] ..  ()  ## |
3 | //  ..  ..  ..  () |
4 | ##  //  //  ..  ## |
5 | //  //  ()  ##  () |
  +--------------------+

The computer's picture is made!

    a   b   c   d   e
  +--------------------+     Your picture, any way up (1 of 3 made)
1 |     ()  //  ..  ## |      ()  ##      //  ()          //      ##
2 | ##  ()  ..  ()  ## |      //              ##      ##  ()      ()  //
3 | //  ..  ..  ..  () |
4 | ##  //  //  ..  ## |     The computer's picture, any way up (1 of 3 made)
5 | //  //  ()  ##  () |      ##  ..      //  ##          //      ..
  +--------------------+      //              ..      ..  ##      ##  //

Your slide (27 turns left): b1 c1 d1 e1
> c1
You push c1 left.

    a   b   c   d   e
  +--------------------+
1 | () [//]     ..  ## |
2 |[##][()] ..  ()  ## |
3 | //  ..  ..  ..  () |
4 | ##  //  //  ..  ## |
5 | //  //  ()  ##  () |
  +--------------------+

Your picture is made!
The computer pushes d1 left.

    a   b   c   d   e
  +--------------------+     Your picture, any way up (2 of 3 made)
1 | ()  //  ..      ## |      //  ()      ##  //          ##      ()
2 | ##  ()  ..  ()  ## |      ##              ()      ()  //      //  ##
3 | //  ..  ..  ..  () |
4 | ##  //  //  ..  ## |     The computer's picture, any way up (1 of 3 made)
5 | //  //  ()  ##  () |      ##  ..      //  ##          //      ..
  +--------------------+      //              ..      ..  ##      ##  //

Your slide (26 turns left): d2 d3 d4 d5 e1
> hint
Your picture is 2 slides away, and the computer's is 2.
Type hint again for a slide.
Your slide (26 turns left): d2 d3 d4 d5 e1
> hint
Try d4. The computer will take its point, and that wins you the game.
Your slide (26 turns left): d2 d3 d4 d5 e1
> d2
You push d2 up.
The computer pushes b2 right.

    a   b   c   d   e
  +--------------------+     Your picture, any way up (2 of 3 made)
1 | ()  //  ..  ()  ## |      //  ()      ##  //          ##      ()
2 | ##      ()  ..  ## |      ##              ()      ()  //      //  ##
3 | //  ..  ..  ..  () |
4 | ##  //  //  ..  ## |     The computer's picture, any way up (1 of 3 made)
5 | //  //  ()  ##  () |      ##  ..      //  ##          //      ..
  +--------------------+      //              ..      ..  ##      ##  //

Your slide (25 turns left): a2 b1 b3 b4 b5
> review
1. e5 e3 (0-0)
2. e2 c2 (0-0)
3. a2 a1 (1-1)
4. c1 d1 (2-1)
5. d2 b2 (2-1) Missed a point. Better: d4
Your slide (25 turns left): a2 b1 b3 b4 b5
> back
Took back 1 turn.

    a   b   c   d   e
  +--------------------+     Your picture, any way up (2 of 3 made)
1 | ()  //  ..      ## |      //  ()      ##  //          ##      ()
2 | ##  ()  ..  ()  ## |      ##              ()      ()  //      //  ##
3 | //  ..  ..  ..  () |
4 | ##  //  //  ..  ## |     The computer's picture, any way up (1 of 3 made)
5 | //  //  ()  ##  () |      ##  ..      //  ##          //      ..
  +--------------------+      //              ..      ..  ##      ##  //

Your slide (26 turns left): d2 d3 d4 d5 e1
> d4
You push d4 up.
The computer pushes a4 right.

    a   b   c   d   e
  +--------------------+
1 | ()  //  ..  ()  ## |
2 | ##  ()  ..  ..  ## |
3 | //  ..  ..  ..  () |
4 |    [##][//] //  ## |
5 | //  // [()] ##  () |
  +--------------------+

Your picture is made!

    a   b   c   d   e
  +--------------------+
1 | ()  //  ..  ()  ## |
2 | ##  ()  ..  ..  ## |
3 | // [..] ..  ..  () |
4 |    [##][//] //  ## |
5 | //  //  ()  ##  () |
  +--------------------+

The computer's picture is made!
You win! The score is you 3, computer 2. Turns taken back: 1.
The game is over. Type review, back or quit.
> review
1. e5 e3 (0-0)
2. e2 c2 (0-0)
3. a2 a1 (1-1)
4. c1 d1 (2-1)
5. d4 a4 (3-2)
The game is over. Type review, back or quit.
