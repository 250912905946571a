# A lost game is reviewed, and played on from a mistake.
$ tmp/main --seed 94
Two Pictures, One Gap (level normal, seed 94)

Make your picture appear anywhere in the tray, turned any way but not mirrored.
It counts no matter who slid, and you get a new one. The first to make 3 wins,
or whoever is ahead after 30 turns each.

  c2     push that tile, and those in front of it, into the gap
         (but never back against the previous slide)
  flip   turn your picture into its mirror image, once a game
  hint   say how far the pictures are, and the second time, suggest a slide
  try    show where slides would lead, as in try c2 c5
  back   take back your last turn, or several, as in back 3
  review list your turns, and say what you missed
  show   draw the tray again
  help   print these rules
  quit   leave the game

    a   b   c   d   e
  +--------------------+     Your picture, any way up (0 of 3 made)
1 | //  ..  //  ()  () |      //  ..      ##  //          ##      ..
2 | ()  //  ..  ##  ## |      ##              ..      ..  //      //  ##
3 |     ..  ()  ..  ## |
4 | //  ..  ()  //  () |     The computer's picture, any way up (0 of 3 made)
5 | ..  ##  ##  ##  // |      //  ##      //  //          //      ##
  +--------------------+      //              ##      ##  //      //  //

Your slide (30 turns left): a1 a2 a4 a5 b3 c3 d3 e3
> a1
You push a1 down.
The computer pushes e1 left.

    a   b   c   d   e
  +--------------------+     Your picture, any way up (0 of 3 made)
1 | ..  //  ()  ()     |      //  ..      ##  //          ##      ..
2 | //  //  ..  ##  ## |      ##              ..      ..  //      //  ##
3 | ()  ..  ()  ..  ## |
4 | //  ..  ()  //  () |     The computer's picture, any way up (0 of 3 made)
5 | ..  ##  ##  ##  // |      //  ##      //  //          //      ##
  +--------------------+      //              ##      ##  //      //  //

Your slide (29 turns left): e2 e3 e4 e5
> e4
You push e4 up.
The computer pushes d4 right.

    a   b   c   d   e
  +--------------------+
1 | ..  //  ()  ()  ## |
2 | //  //  ..  ##  ## |
3 | ()  ..  ()  ..  () |
4 | //  ..  ()     [//]|
5 | ..  ##  ## [##][//]|
  +--------------------+

The computer's picture is made!

    a   b   c   d   e
  +--------------------+     Your picture, any way up (0 of 3 made)
1 | ..  //  ()  ()  ## |      //  ..      ##  //          ##      ..
2 | //  //  ..  ##  ## |      ##              ..      ..  //      //  ##
3 | ()  ..  ()  ..  () |
4 | //  ..  ()      // |     The computer's picture, any way up (1 of 3 made)
5 | ..  ##  ##  ##  // |      ..  ##      ##  ..          ##      ##
  +--------------------+      ##              ##      ##  ..      ..  ##

Your slide (28 turns left): a4 b4 c4 d1 d2 d3 d5
> d5
You push d5 up.
The computer pushes b5 right.

    a   b   c   d   e
  +--------------------+     Your picture, any way up (0 of 3 made)
1 | ..  //  ()  ()  ## |      //  ..      ##  //          ##      ..
2 | //  //  ..  ##  ## |      ##              ..      ..  //      //  ##
3 | ()  ..  ()  ..  () |
4 | //  ..  ()  ##  // |     The computer's picture, any way up (1 of 3 made)
5 | ..      ##  ##  // |      ..  ##      ##  ..          ##      ##
  +--------------------+      ##              ##      ##  ..      ..  ##

Your slide (27 turns left): a5 b1 b2 b3 b4
> b4
You push b4 down.
The computer pushes d4 left.

    a   b   c   d   e
  +--------------------+     Your picture, any way up (0 of 3 made)
1 | ..  //  ()  ()  ## |      //  ..      ##  //          ##      ..
2 | //  //  ..  ##  ## |      ##              ..      ..  //      //  ##
3 | ()  ..  ()  ..  () |
4 | //  ()  ##      // |     The computer's picture, any way up (1 of 3 made)
5 | ..  ..  ##  ##  // |      ..  ##      ##  ..          ##      ##
  +--------------------+      ##              ##      ##  ..      ..  ##

Your slide (26 turns left): d1 d2 d3 d5 e4
> d3
You push d3 down.

    a   b   c   d   e
  +--------------------+
1 | ..  //  ()  ()  ## |
2 | //  //  ..  ##  ## |
3 | ()  ..  ()      () |
4 | //  () [##][..] // |
5 | ..  ..  ## [##] // |
  +--------------------+

The computer's picture is made!
The computer pushes a3 right.

    a   b   c   d   e
  +--------------------+     Your picture, any way up (0 of 3 made)
1 | ..  //  ()  ()  ## |      //  ..      ##  //          ##      ..
2 | //  //  ..  ##  ## |      ##              ..      ..  //      //  ##
3 |     ()  ..  ()  () |
4 | //  ()  ##  ..  // |     The computer's picture, any way up (2 of 3 made)
5 | ..  ..  ##  ##  // |      ()  ()      //  ()          //      ()
  +--------------------+      //              ()      ()  ()      ()  //

Your slide (25 turns left): a1 a2 a4 a5
> a4
You push a4 up.

    a   b   c   d   e
  +--------------------+
1 | ..  //  ()  ()  ## |
2 | //  //  ..  ##  ## |
3 |[//][()] ..  ()  () |
4 |    [()] ##  ..  // |
5 | ..  ..  ##  ##  // |
  +--------------------+

The computer's picture is made!
The computer wins. The score is you 0, computer 3.
The game is over. Type review, back or quit.
> review
1. a1 e1 (0-0)
2. e4 d4 (0-1) Missed a block. Better: e2 e3
3. d5 b5 (0-1) Missed a point. Better: a4
4. b4 d4 (0-1) Walked into a trap. Better: a5 b1 b2 b3
5. d3 a3 (0-2) Gave away a point. Better: d5 e4
6. a4 (0-3)
The game is over. Type review, back or quit.
> hint
The game is over. Type review, back or quit.
> a1
The game is over. Type review, back or quit.
> back 4
Took back 4 turns.

    a   b   c   d   e
  +--------------------+     Your picture, any way up (0 of 3 made)
1 | ..  //  ()  ()  ## |      //  ..      ##  //          ##      ..
2 | //  //  ..  ##  ## |      ##              ..      ..  //      //  ##
3 | ()  ..  ()  ..  () |
4 | //  ..  ()      // |     The computer's picture, any way up (1 of 3 made)
5 | ..  ##  ##  ##  // |      ..  ##      ##  ..          ##      ##
  +--------------------+      ##              ##      ##  ..      ..  ##

Your slide (28 turns left): a4 b4 c4 d1 d2 d3 d5
> a4
You push a4 right.

    a   b   c   d   e
  +--------------------+
1 | ..  //  ()  ()  ## |
2 | //  //  ..  ##  ## |
3 | ()  ..  ()  ..  () |
4 |    [//][..] ()  // |
5 | .. [##] ##  ##  // |
  +--------------------+

Your picture is made!
The computer pushes a5 up.

    a   b   c   d   e
  +--------------------+     Your picture, any way up (1 of 3 made)
1 | ..  //  ()  ()  ## |      ()  ()      //  ()          //      ()
2 | //  //  ..  ##  ## |      //              ()      ()  ()      ()  //
3 | ()  ..  ()  ..  () |
4 | ..  //  ..  ()  // |     The computer's picture, any way up (1 of 3 made)
5 |     ##  ##  ##  // |      ..  ##      ##  ..          ##      ##
  +--------------------+      ##              ##      ##  ..      ..  ##

Your slide (27 turns left): b5 c5 d5 e5
> review
1. a1 e1 (0-0)
2. e4 d4 (0-1) Missed a block. Better: e2 e3
3. a4 a5 (1-1)
Your slide (27 turns left): b5 c5 d5 e5
You left the game. The score is you 1, computer 1. Turns taken back: 4.
