# A review faults the point that a hint passed up.
$ tmp/main --seed 395 --level hard --second
Two Pictures, One Gap (level hard, seed 395)

Make your picture appear anywhere in the tray, turned any way but not mirrored.
It counts no matter who slid, and you get a new one. The first to make 3 wins,
or whoever is ahead after 30 turns each.

  c2     push that tile, and those in front of it, into the gap
         (but never back against the previous slide)
  flip   turn your picture into its mirror image, once a game
  hint   say how far the pictures are, and the second time, suggest a slide
  try    show where slides would lead, as in try c2 c5
  back   take back your last turn, or several, as in back 3
  review list your turns, and say what you missed
  show   draw the tray again
  help   print these rules
  quit   leave the game

The computer pushes e5 left.

    a   b   c   d   e
  +--------------------+     Your picture, any way up (0 of 3 made)
1 | ()  ()  ##  //  // |      ##  ..      ..  ##          ..      ..
2 | ..  ()  ()  ##  // |      ..              ..      ..  ##      ##  ..
3 | ##  //  ##  ..  () |
4 | ..  //  //  ##  ## |     The computer's picture, any way up (0 of 3 made)
5 | ()  ..  ..  ..     |      ##  //      ##  ##          ##      //
  +--------------------+      ##              //      //  ##      ##  ##

Your slide (30 turns left): e1 e2 e3 e4
> e2
You push e2 down.
The computer pushes e1 down.

    a   b   c   d   e
  +--------------------+     Your picture, any way up (0 of 3 made)
1 | ()  ()  ##  //     |      ##  ..      ..  ##          ..      ..
2 | ..  ()  ()  ##  // |      ..              ..      ..  ##      ##  ..
3 | ##  //  ##  ..  // |
4 | ..  //  //  ##  () |     The computer's picture, any way up (0 of 3 made)
5 | ()  ..  ..  ..  ## |      ##  //      ##  ##          ##      //
  +--------------------+      ##              //      //  ##      ##  ##

Your slide (29 turns left): a1 b1 c1 d1
> b1
You push b1 right.

    a   b   c   d   e
  +--------------------+
1 | ()      () [##][//]|
2 | ..  ()  () [##] // |
3 | ##  //  ##  ..  // |
4 | ..  //  //  ##  () |
5 | ()  ..  ..  ..  ## |
  +--------------------+

The computer's picture is made!
The computer pushes a1 right.

    a   b   c   d   e
  +--------------------+     Your picture, any way up (0 of 3 made)
1 |     ()  ()  ##  // |      ##  ..      ..  ##          ..      ..
2 | ..  ()  ()  ##  // |      ..              ..      ..  ##      ##  ..
3 | ##  //  ##  ..  // |
4 | ..  //  //  ##  () |     The computer's picture, any way up (1 of 3 made)
5 | ()  ..  ..  ..  ## |      ()  //      ##  ()          ##      //
  +--------------------+      ##              //      //  ()      ()  ##

Your slide (28 turns left): a2 a3 a4 a5
> a2
You push a2 up.
The computer pushes a4 up.

    a   b   c   d   e
  +--------------------+
1 | ..  ()  ()  ##  // |
2 |[##][()] ()  ##  // |
3 | .. [//] ##  ..  // |
4 |     //  //  ##  () |
5 | ()  ..  ..  ..  ## |
  +--------------------+

The computer's picture is made!

    a   b   c   d   e
  +--------------------+     Your picture, any way up (0 of 3 made)
1 | ..  ()  ()  ##  // |      ##  ..      ..  ##          ..      ..
2 | ##  ()  ()  ##  // |      ..              ..      ..  ##      ##  ..
3 | ..  //  ##  ..  // |
4 |     //  //  ##  () |     The computer's picture, any way up (2 of 3 made)
5 | ()  ..  ..  ..  ## |      //  ()      ()  //          ()      ()
  +--------------------+      ()              ()      ()  //      //  ()

Your slide (27 turns left): a5 b4 c4 d4 e4
> d4
You push d4 left.
The computer pushes e4 left.

    a   b   c   d   e
  +--------------------+     Your picture, any way up (0 of 3 made)
1 | ..  ()  ()  ##  // |      ##  ..      ..  ##          ..      ..
2 | ##  ()  ()  ##  // |      ..              ..      ..  ##      ##  ..
3 | ..  //  ##  ..  // |
4 | //  //  ##  ()     |     The computer's picture, any way up (2 of 3 made)
5 | ()  ..  ..  ..  ## |      //  ()      ()  //          ()      ()
  +--------------------+      ()              ()      ()  //      //  ()

Your slide (26 turns left): e1 e2 e3 e5
> e1
You push e1 down.
The computer pushes b1 right.

    a   b   c   d   e
  +--------------------+     Your picture, any way up (0 of 3 made)
1 | ..      ()  ()  ## |      ##  ..      ..  ##          ..      ..
2 | ##  ()  ()  ##  // |      ..              ..      ..  ##      ##  ..
3 | ..  //  ##  ..  // |
4 | //  //  ##  ()  // |     The computer's picture, any way up (2 of 3 made)
5 | ()  ..  ..  ..  ## |      //  ()      ()  //          ()      ()
  +--------------------+      ()              ()      ()  //      //  ()

Your slide (25 turns left): a1 b2 b3 b4 b5
> hint
Your picture is 1 slide away, and the computer's is 1.
Type hint again for a slide.
Your slide (25 turns left): a1 b2 b3 b4 b5
> hint
Try a1. The computer can't make its picture in reply.
Making your picture now would hand the computer its winning one.
Your slide (25 turns left): a1 b2 b3 b4 b5
> b5
You push b5 up.

    a   b   c   d   e
  +--------------------+
1 | ..  ()  ()  ()  ## |
2 | ##  //  ()  ##  // |
3 | ..  //  ##  ..  // |
4 | // [..][##] ()  // |
5 | ()     [..] ..  ## |
  +--------------------+

Your picture is made!

    a   b   c   d   e
  +--------------------+
1 | .. [()] ()  ()  ## |
2 | ## [//][()] ##  // |
3 | ..  //  ##  ..  // |
4 | //  ..  ##  ()  // |
5 | ()      ..  ..  ## |
  +--------------------+

The computer's picture is made!
The computer wins. The score is you 1, computer 3.
The game is over. Type review, back or quit.
> review
1. e2 e1 (0-0)
2. b1 a1 (0-1) Gave away a point. Better: d1
3. a2 a4 (0-2)
4. d4 e4 (0-2)
5. e1 b1 (0-2)
6. b5 (1-3) Gave away a point. Better: a1
The game is over. Type review, back or quit.
> back 7
You can't go back that far.
The game is over. Type review, back or quit.
> back 6
Took back 6 turns.

    a   b   c   d   e
  +--------------------+     Your picture, any way up (0 of 3 made)
1 | ()  ()  ##  //  // |      ##  ..      ..  ##          ..      ..
2 | ..  ()  ()  ##  // |      ..              ..      ..  ##      ##  ..
3 | ##  //  ##  ..  () |
4 | ..  //  //  ##  ## |     The computer's picture, any way up (0 of 3 made)
5 | ()  ..  ..  ..     |      ##  //      ##  ##          ##      //
  +--------------------+      ##              //      //  ##      ##  ##

Your slide (30 turns left): e1 e2 e3 e4
You left the game. The score is you 0, computer 0. Turns taken back: 6.
