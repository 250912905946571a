# At 2-2, a hint passes up the draw for a forced win.
$ tmp/main --seed 8193 --level easy
Two Pictures, One Gap (level easy, seed 8193)

Make your picture appear anywhere in the tray, turned any way but not mirrored.
It counts no matter who slid, and you get a new one. The first to make 3 wins,
or whoever is ahead after 30 turns each.

  c2     push that tile, and those in front of it, into the gap
         (but never back against the previous slide)
  flip   turn your picture into its mirror image, once a game
  hint   say how far the pictures are, and the second time, suggest a slide
  try    show where slides would lead, as in try c2 c5
  back   take back your last turn, or several, as in back 3
  review list your turns, and say what you missed
  show   draw the tray again
  help   print these rules
  quit   leave the game

    a   b   c   d   e
  +--------------------+     Your picture, any way up (0 of 3 made)
1 | //  ##  //  //  .. |      ()  ()      ##  ()          ##      ()
2 | ()  ..  ##  ..  // |      ##              ()      ()  ()      ()  ##
3 | ##  //  ##  ()  () |
4 | ()  //  ..  ..  () |     The computer's picture, any way up (0 of 3 made)
5 | ##  ()  ..      ## |      //  ()      ##  //          ##      ()
  +--------------------+      ##              ()      ()  //      //  ##

Your slide (30 turns left): a5 b5 c5 d1 d2 d3 d4 e5
> d3
You push d3 down.
The computer pushes a3 right.

    a   b   c   d   e
  +--------------------+
1 | //  ##  //  //  .. |
2 | ()  ..  ##  ..  // |
3 |     ##  // [##][()]|
4 | ()  //  ..  () [()]|
5 | ##  ()  ..  ..  ## |
  +--------------------+

Your picture is made!

    a   b   c   d   e
  +--------------------+
1 | //  ##  //  //  .. |
2 | ()  ..  ##  ..  // |
3 |    [##] //  ##  () |
4 |[()][//] ..  ()  () |
5 | ##  ()  ..  ..  ## |
  +--------------------+

The computer's picture is made!

    a   b   c   d   e
  +--------------------+     Your picture, any way up (1 of 3 made)
1 | //  ##  //  //  .. |      ..  //      ..  ..          ..      //
2 | ()  ..  ##  ..  // |      ..              //      //  ..      ..  ..
3 |     ##  //  ##  () |
4 | ()  //  ..  ()  () |     The computer's picture, any way up (1 of 3 made)
5 | ##  ()  ..  ..  ## |      ()  //      ()  ()          ()      //
  +--------------------+      ()              //      //  ()      ()  ()

Your slide (29 turns left): a1 a2 a4 a5
> a5
You push a5 up.
The computer pushes b5 left.

    a   b   c   d   e
  +--------------------+     Your picture, any way up (1 of 3 made)
1 | //  ##  //  //  .. |      ..  //      ..  ..          ..      //
2 | ()  ..  ##  ..  // |      ..              //      //  ..      ..  ..
3 | ()  ##  //  ##  () |
4 | ##  //  ..  ()  () |     The computer's picture, any way up (1 of 3 made)
5 | ()      ..  ..  ## |      ()  //      ()  ()          ()      //
  +--------------------+      ()              //      //  ()      ()  ()

Your slide (28 turns left): b1 b2 b3 b4 c5 d5 e5
> e5
You push e5 left.

    a   b   c   d   e
  +--------------------+
1 | //  ##  //  //  .. |
2 | ()  ..  ##  ..  // |
3 | ()  ##  //  ##  () |
4 | ## [//] ..  ()  () |
5 | () [..][..] ##     |
  +--------------------+

Your picture is made!
The computer pushes e3 down.

    a   b   c   d   e
  +--------------------+     Your picture, any way up (2 of 3 made)
1 | //  ##  //  //  .. |      ()  ()      ..  ()          ..      ()
2 | ()  ..  ##  ..  // |      ..              ()      ()  ()      ()  ..
3 | ()  ##  //  ##     |
4 | ##  //  ..  ()  () |     The computer's picture, any way up (1 of 3 made)
5 | ()  ..  ..  ##  () |      ()  //      ()  ()          ()      //
  +--------------------+      ()              //      //  ()      ()  ()

Your slide (27 turns left): a3 b3 c3 d3 e1 e2
> a3
You push a3 right.

    a   b   c   d   e
  +--------------------+
1 | //  ##  //  //  .. |
2 | ()  ..  ##  ..  // |
3 |     ()  ## [//] ## |
4 | ##  //  .. [()][()]|
5 | ()  ..  ..  ##  () |
  +--------------------+

The computer's picture is made!
The computer pushes a4 up.

    a   b   c   d   e
  +--------------------+     Your picture, any way up (2 of 3 made)
1 | //  ##  //  //  .. |      ()  ()      ..  ()          ..      ()
2 | ()  ..  ##  ..  // |      ..              ()      ()  ()      ()  ..
3 | ##  ()  ##  //  ## |
4 |     //  ..  ()  () |     The computer's picture, any way up (2 of 3 made)
5 | ()  ..  ..  ##  () |      ()  ..      ..  ()          ..      ..
  +--------------------+      ..              ..      ..  ()      ()  ..

Your slide (26 turns left): a5 b4 c4 d4 e4
> hint
Your picture is 1 slide away, and the computer's is 1.
Type hint again for a slide.
Your slide (26 turns left): a5 b4 c4 d4 e4
> hint
Try a5. The computer can't make its picture in reply.
Making your picture now would only draw.
Your slide (26 turns left): a5 b4 c4 d4 e4
> a5
You push a5 up.
The computer pushes d5 left.

    a   b   c   d   e
  +--------------------+     Your picture, any way up (2 of 3 made)
1 | //  ##  //  //  .. |      ()  ()      ..  ()          ..      ()
2 | ()  ..  ##  ..  // |      ..              ()      ()  ()      ()  ..
3 | ##  ()  ##  //  ## |
4 | ()  //  ..  ()  () |     The computer's picture, any way up (2 of 3 made)
5 | ..  ..  ##      () |      ()  ..      ..  ()          ..      ..
  +--------------------+      ..              ..      ..  ()      ()  ..

Your slide (25 turns left): d1 d2 d3 d4 e5
> review
1. d3 a3 (1-1) Missed a block. Better: a5 b5 c5 e5
2. a5 b5 (1-1)
3. e5 e3 (2-1)
4. a3 a4 (2-2) Gave away a point. Better: e1 e2
5. a5 d5 (2-2)
Your slide (25 turns left): d1 d2 d3 d4 e5
You left the game. The score is you 2, computer 2.
