# A flip wins the game, and is taken back after the verdict.
$ tmp/main --seed 28 --level easy
Two Pictures, One Gap (level easy, seed 28)

Make your picture appear anywhere in the tray, turned any way but not mirrored.
It counts no matter who slid, and you get a new one. The first to make 3 wins,
or whoever is ahead after 30 turns each.

  c2     push that tile, and those in front of it, into the gap
         (but never back against the previous slide)
  flip   turn your picture into its mirror image, once a game
  hint   say how far the pictures are, and the second time, suggest a slide
  try    show where slides would lead, as in try c2 c5
  back   take back your last turn, or several, as in back 3
  review list your turns, and say what you missed
  show   draw the tray again
  help   print these rules
  quit   leave the game

    a   b   c   d   e
  +--------------------+     Your picture, any way up (0 of 3 made)
1 | //  ##  ()  ..  ## |      ..  ##      ..  ..          ..      ##
2 | ()  ##  //  ()  // |      ..              ##      ##  ..      ..  ..
3 |     ()  ()  ()  ## |
4 | //  ##  ..  //  .. |     The computer's picture, any way up (0 of 3 made)
5 | ..  //  ##  ..  .. |      ..  ..      ##  ..          ##      ..
  +--------------------+      ##              ..      ..  ..      ..  ##

Your slide (30 turns left): a1 a2 a4 a5 b3 c3 d3 e3
> a1
You push a1 down.
The computer pushes c1 left.

    a   b   c   d   e
  +--------------------+     Your picture, any way up (0 of 3 made)
1 | ##  ()      ..  ## |      ..  ##      ..  ..          ..      ##
2 | //  ##  //  ()  // |      ..              ##      ##  ..      ..  ..
3 | ()  ()  ()  ()  ## |
4 | //  ##  ..  //  .. |     The computer's picture, any way up (0 of 3 made)
5 | ..  //  ##  ..  .. |      ..  ..      ##  ..          ##      ..
  +--------------------+      ##              ..      ..  ..      ..  ##

Your slide (29 turns left): c2 c3 c4 c5 d1 e1
> e1
You push e1 left.
The computer pushes e3 up.

    a   b   c   d   e
  +--------------------+     Your picture, any way up (0 of 3 made)
1 | ##  ()  ..  ##  // |      ..  ##      ..  ..          ..      ##
2 | //  ##  //  ()  ## |      ..              ##      ##  ..      ..  ..
3 | ()  ()  ()  ()     |
4 | //  ##  ..  //  .. |     The computer's picture, any way up (0 of 3 made)
5 | ..  //  ##  ..  .. |      ..  ..      ##  ..          ##      ..
  +--------------------+      ##              ..      ..  ..      ..  ##

Your slide (28 turns left): a3 b3 c3 d3 e4 e5
> e5
You push e5 up.
The computer pushes d5 right.

    a   b   c   d   e
  +--------------------+     Your picture, any way up (0 of 3 made)
1 | ##  ()  ..  ##  // |      ..  ##      ..  ..          ..      ##
2 | //  ##  //  ()  ## |      ..              ##      ##  ..      ..  ..
3 | ()  ()  ()  ()  .. |
4 | //  ##  ..  //  .. |     The computer's picture, any way up (0 of 3 made)
5 | ..  //  ##      .. |      ..  ..      ##  ..          ##      ..
  +--------------------+      ##              ..      ..  ..      ..  ##

Your slide (27 turns left): a5 b5 c5 d1 d2 d3 d4
> a5
You push a5 right.

    a   b   c   d   e
  +--------------------+
1 | ##  ()  ..  ##  // |
2 | //  ##  //  ()  ## |
3 | ()  ()  ()  ()  .. |
4 | //  ##  ..  // [..]|
5 |     ..  // [##][..]|
  +--------------------+

Your picture is made!
The computer pushes a4 down.

    a   b   c   d   e
  +--------------------+     Your picture, any way up (1 of 3 made)
1 | ##  ()  ..  ##  // |      ()  //      ..  ()          ..      //
2 | //  ##  //  ()  ## |      ..              //      //  ()      ()  ..
3 | ()  ()  ()  ()  .. |
4 |     ##  ..  //  .. |     The computer's picture, any way up (0 of 3 made)
5 | //  ..  //  ##  .. |      ..  ..      ##  ..          ##      ..
  +--------------------+      ##              ..      ..  ..      ..  ##

Your slide (26 turns left): a1 a2 a3 b4 c4 d4 e4
> a1
You push a1 down.
The computer pushes d1 left.

    a   b   c   d   e
  +--------------------+     Your picture, any way up (1 of 3 made)
1 | ()  ..  ##      // |      ()  //      ..  ()          ..      //
2 | ##  ##  //  ()  ## |      ..              //      //  ()      ()  ..
3 | //  ()  ()  ()  .. |
4 | ()  ##  ..  //  .. |     The computer's picture, any way up (0 of 3 made)
5 | //  ..  //  ##  .. |      ..  ..      ##  ..          ##      ..
  +--------------------+      ##              ..      ..  ..      ..  ##

Your slide (25 turns left): d2 d3 d4 d5 e1
> d4
You push d4 up.

    a   b   c   d   e
  +--------------------+
1 | ()  ..  ##  ()  // |
2 | ##  ##  //  ()  ## |
3 | //  () [()][//] .. |
4 | ()  ## [..]     .. |
5 | //  ..  //  ##  .. |
  +--------------------+

Your picture is made!
The computer pushes c4 right.

    a   b   c   d   e
  +--------------------+
1 | ()  ..  ##  ()  // |
2 | ##  ##  //  ()  ## |
3 | //  ()  ()  //  .. |
4 | ()  ##     [..][..]|
5 | //  ..  // [##] .. |
  +--------------------+

The computer's picture is made!

    a   b   c   d   e
  +--------------------+     Your picture, any way up (2 of 3 made)
1 | ()  ..  ##  ()  // |      //  ()      //  //          //      ()
2 | ##  ##  //  ()  ## |      //              ()      ()  //      //  //
3 | //  ()  ()  //  .. |
4 | ()  ##      ..  .. |     The computer's picture, any way up (1 of 3 made)
5 | //  ..  //  ##  .. |      ..  ()      ()  ..          ()      ()
  +--------------------+      ()              ()      ()  ..      ..  ()

Your slide (24 turns left): a4 b4 c1 c2 c3 c5
> flip
You flip your picture.

    a   b   c   d   e
  +--------------------+     Your picture, any way up (2 of 3 made)
1 | ()  ..  ##  ()  // |      //  //      ()  //          ()      //
2 | ##  ##  //  ()  ## |      ()              //      //  //      //  ()
3 | //  ()  ()  //  .. |
4 | ()  ##      ..  .. |     The computer's picture, any way up (1 of 3 made)
5 | //  ..  //  ##  .. |      ..  ()      ()  ..          ()      ()
  +--------------------+      ()              ()      ()  ..      ..  ()

Your slide (24 turns left): a4 b4 c1 c2 c3 c5
> c1
You push c1 down.

    a   b   c   d   e
  +--------------------+
1 | ()  ..      ()  // |
2 | ##  ##  ## [()] ## |
3 | //  () [//][//] .. |
4 | ()  ## [()] ..  .. |
5 | //  ..  //  ##  .. |
  +--------------------+

Your picture is made!
You win! The score is you 3, computer 1.
The game is over. Type review, back or quit.
> flip
The game is over. Type review, back or quit.
> review
1. a1 c1 (0-0)
2. e1 e3 (0-0)
3. e5 d5 (0-0)
4. a5 a4 (1-0)
5. a1 d1 (1-0)
6. d4 c4 (2-1)
7. flip c1 (3-1)
The game is over. Type review, back or quit.
> back
Took back 1 turn.

    a   b   c   d   e
  +--------------------+     Your picture, any way up (2 of 3 made)
1 | ()  ..  ##  ()  // |      //  ()      //  //          //      ()
2 | ##  ##  //  ()  ## |      //              ()      ()  //      //  //
3 | //  ()  ()  //  .. |
4 | ()  ##      ..  .. |     The computer's picture, any way up (1 of 3 made)
5 | //  ..  //  ##  .. |      ..  ()      ()  ..          ()      ()
  +--------------------+      ()              ()      ()  ..      ..  ()

Your slide (24 turns left): a4 b4 c1 c2 c3 c5
> hint
Your picture is 2 slides away, and the computer's is 2.
Type hint again for a slide.
Your slide (24 turns left): a4 b4 c1 c2 c3 c5
You left the game. The score is you 2, computer 1. Turns taken back: 1.
