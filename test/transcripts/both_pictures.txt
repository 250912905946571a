# A game that ends with both pictures is tried, replayed and reviewed.
$ tmp/main --seed 864 --level easy
Two Pictures, One Gap (level easy, seed 864)

Make your picture appear anywhere in the tray, turned any way but not mirrored.
It counts no matter who slid, and you get a new one. The first to make 3 wins,
or whoever is ahead after 30 turns each.

  c2     push that tile, and those in front of it, into the gap
         (but never back against the previous slide)
  flip   turn your picture into its mirror image, once a game
  hint   say how far the pictures are, and the second time, suggest a slide
  try    show where slides would lead, as in try c2 c5
  back   take back your last turn, or several, as in back 3
  review list your turns, and say what you missed
  show   draw the tray again
  help   print these rules
  quit   leave the game

    a   b   c   d   e
  +--------------------+     Your picture, any way up (0 of 3 made)
1 | //  ()  ##      ## |      ()  //      ..  ()          ..      //
2 | //  ##  ..  //  () |      ..              //      //  ()      ()  ..
3 | //  ..  ()  ##  // |
4 | ..  ()  ()  ..  ## |     The computer's picture, any way up (0 of 3 made)
5 | ##  ..  ()  //  .. |      ..  ..      ()  ..          ()      ..
  +--------------------+      ()              ..      ..  ..      ..  ()

Your slide (30 turns left): a1 b1 c1 d2 d3 d4 d5 e1
> d2
You push d2 up.
The computer pushes e2 left.

    a   b   c   d   e
  +--------------------+     Your picture, any way up (0 of 3 made)
1 | //  ()  ##  //  ## |      ()  //      ..  ()          ..      //
2 | //  ##  ..  ()     |      ..              //      //  ()      ()  ..
3 | //  ..  ()  ##  // |
4 | ..  ()  ()  ..  ## |     The computer's picture, any way up (0 of 3 made)
5 | ##  ..  ()  //  .. |      ..  ..      ()  ..          ()      ..
  +--------------------+      ()              ..      ..  ..      ..  ()

Your slide (29 turns left): e1 e3 e4 e5
> e1
You push e1 down.
The computer pushes a1 right.

    a   b   c   d   e
  +--------------------+     Your picture, any way up (0 of 3 made)
1 |     //  ()  ##  // |      ()  //      ..  ()          ..      //
2 | //  ##  ..  ()  ## |      ..              //      //  ()      ()  ..
3 | //  ..  ()  ##  // |
4 | ..  ()  ()  ..  ## |     The computer's picture, any way up (0 of 3 made)
5 | ##  ..  ()  //  .. |      ..  ..      ()  ..          ()      ..
  +--------------------+      ()              ..      ..  ..      ..  ()

Your slide (28 turns left): a2 a3 a4 a5
> a3
You push a3 up.
The computer pushes b3 left.

    a   b   c   d   e
  +--------------------+
1 | //  //  ()  ##  // |
2 | //  ##  ..  ()  ## |
3 |[..]     ()  ##  // |
4 |[..][()] ()  ..  ## |
5 | ##  ..  ()  //  .. |
  +--------------------+

The computer's picture is made!

    a   b   c   d   e
  +--------------------+     Your picture, any way up (0 of 3 made)
1 | //  //  ()  ##  // |      ()  //      ..  ()          ..      //
2 | //  ##  ..  ()  ## |      ..              //      //  ()      ()  ..
3 | ..      ()  ##  // |
4 | ..  ()  ()  ..  ## |     The computer's picture, any way up (1 of 3 made)
5 | ##  ..  ()  //  .. |      ()  //      ##  ()          ##      //
  +--------------------+      ##              //      //  ()      ()  ##

Your slide (27 turns left): b1 b2 b4 b5 c3 d3 e3
> e3
You push e3 left.

    a   b   c   d   e
  +--------------------+
1 | //  //  ()  ##  // |
2 | //  ## [..][()] ## |
3 | ..  ()  ## [//]    |
4 | ..  ()  ()  ..  ## |
5 | ##  ..  ()  //  .. |
  +--------------------+

Your picture is made!
The computer pushes e2 down.

    a   b   c   d   e
  +--------------------+     Your picture, any way up (1 of 3 made)
1 | //  //  ()  ##  // |      //  ..      //  //          //      ..
2 | //  ##  ..  ()     |      //              ..      ..  //      //  //
3 | ..  ()  ##  //  ## |
4 | ..  ()  ()  ..  ## |     The computer's picture, any way up (1 of 3 made)
5 | ##  ..  ()  //  .. |      ()  //      ##  ()          ##      //
  +--------------------+      ##              //      //  ()      ()  ##

Your slide (26 turns left): a2 b2 c2 d2 e1
> e1
You push e1 down.
The computer pushes c1 right.

    a   b   c   d   e
  +--------------------+     Your picture, any way up (1 of 3 made)
1 | //  //      ()  ## |      //  ..      //  //          //      ..
2 | //  ##  ..  ()  // |      //              ..      ..  //      //  //
3 | ..  ()  ##  //  ## |
4 | ..  ()  ()  ..  ## |     The computer's picture, any way up (1 of 3 made)
5 | ##  ..  ()  //  .. |      ()  //      ##  ()          ##      //
  +--------------------+      ##              //      //  ()      ()  ##

Your slide (25 turns left): a1 b1 c2 c3 c4 c5
> a1
You push a1 right.

    a   b   c   d   e
  +--------------------+
1 |    [//][//] ()  ## |
2 | //  ## [..] ()  // |
3 | ..  ()  ##  //  ## |
4 | ..  ()  ()  ..  ## |
5 | ##  ..  ()  //  .. |
  +--------------------+

Your picture is made!
The computer pushes a3 up.

    a   b   c   d   e
  +--------------------+     Your picture, any way up (2 of 3 made)
1 | //  //  //  ()  ## |      ()  ..      //  ()          //      ..
2 | ..  ##  ..  ()  // |      //              ..      ..  ()      ()  //
3 |     ()  ##  //  ## |
4 | ..  ()  ()  ..  ## |     The computer's picture, any way up (1 of 3 made)
5 | ##  ..  ()  //  .. |      ()  //      ##  ()          ##      //
  +--------------------+      ##              //      //  ()      ()  ##

Your slide (24 turns left): a4 a5 b3 c3 d3 e3
> a4
You push a4 up.
The computer pushes b4 left.

    a   b   c   d   e
  +--------------------+     Your picture, any way up (2 of 3 made)
1 | //  //  //  ()  ## |      ()  ..      //  ()          //      ..
2 | ..  ##  ..  ()  // |      //              ..      ..  ()      ()  //
3 | ..  ()  ##  //  ## |
4 | ()      ()  ..  ## |     The computer's picture, any way up (1 of 3 made)
5 | ##  ..  ()  //  .. |      ()  //      ##  ()          ##      //
  +--------------------+      ##              //      //  ()      ()  ##

Your slide (23 turns left): b1 b2 b3 b5 c4 d4 e4
> try b2 e2
You would push b2 down.
The computer would push e2 left.

    a   b   c   d   e
  +--------------------+
1 | //  // [//] ()  ## |
2 | .. [..][()][//]    |
3 | ..  ## [##] //  ## |
4 | ()  ()  ()  ..  ## |
5 | ##  ..  ()  //  .. |
  +--------------------+

Your picture would be made.
The computer's picture would be made.
Your slide (23 turns left): b1 b2 b3 b5 c4 d4 e4
> b2
You push b2 down.
The computer pushes e2 left.

    a   b   c   d   e
  +--------------------+
1 | //  // [//] ()  ## |
2 | .. [..][()] //     |
3 | ..  ##  ##  //  ## |
4 | ()  ()  ()  ..  ## |
5 | ##  ..  ()  //  .. |
  +--------------------+

Your picture is made!

    a   b   c   d   e
  +--------------------+
1 | //  //  //  ()  ## |
2 | ..  .. [()][//]    |
3 | ..  ## [##] //  ## |
4 | ()  ()  ()  ..  ## |
5 | ##  ..  ()  //  .. |
  +--------------------+

The computer's picture is made!
You win! The score is you 3, computer 2.
The game is over. Type review, back or quit.
> back
Took back 1 turn.

    a   b   c   d   e
  +--------------------+     Your picture, any way up (2 of 3 made)
1 | //  //  //  ()  ## |      ()  ..      //  ()          //      ..
2 | ..  ##  ..  ()  // |      //              ..      ..  ()      ()  //
3 | ..  ()  ##  //  ## |
4 | ()      ()  ..  ## |     The computer's picture, any way up (1 of 3 made)
5 | ##  ..  ()  //  .. |      ()  //      ##  ()          ##      //
  +--------------------+      ##              //      //  ()      ()  ##

Your slide (23 turns left): b1 b2 b3 b5 c4 d4 e4
> b2
You push b2 down.
The computer pushes e2 left.

    a   b   c   d   e
  +--------------------+
1 | //  // [//] ()  ## |
2 | .. [..][()] //     |
3 | ..  ##  ##  //  ## |
4 | ()  ()  ()  ..  ## |
5 | ##  ..  ()  //  .. |
  +--------------------+

Your picture is made!

    a   b   c   d   e
  +--------------------+
1 | //  //  //  ()  ## |
2 | ..  .. [()][//]    |
3 | ..  ## [##] //  ## |
4 | ()  ()  ()  ..  ## |
5 | ##  ..  ()  //  .. |
  +--------------------+

The computer's picture is made!
You win! The score is you 3, computer 2. Turns taken back: 1.
The game is over. Type review, back or quit.
> review
1. d2 e2 (0-0)
2. e1 a1 (0-0)
3. a3 b3 (0-1)
4. e3 e2 (1-1)
5. e1 c1 (1-1)
6. a1 a3 (2-1)
7. a4 b4 (2-1)
8. b2 e2 (3-2)
The game is over. Type review, back or quit.
> q
> review
