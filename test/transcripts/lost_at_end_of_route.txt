# A hint puts off a loss, and says that its route's last slide would lose.
$ tmp/main --seed 171 --level easy --second
Two Pictures, One Gap (level easy, seed 171)

Make your picture appear anywhere in the tray, turned any way but not mirrored.
It counts no matter who slid, and you get a new one. The first to make 3 wins,
or whoever is ahead after 30 turns each.

  c2     push that tile, and those in front of it, into the gap
         (but never back against the previous slide)
  flip   turn your picture into its mirror image, once a game
  hint   say how far the pictures are, and the second time, suggest a slide
  try    show where slides would lead, as in try c2 c5
  back   take back your last turn, or several, as in back 3
  review list your turns, and say what you missed
  show   draw the tray again
  help   print these rules
  quit   leave the game

The computer pushes b1 right.

    a   b   c   d   e
  +--------------------+     Your picture, any way up (0 of 3 made)
1 | //      ()  ..  ## |      //  ..      ..  //          ..      ..
2 | ..  ##  //  //  () |      ..              ..      ..  //      //  ..
3 | ()  ..  ##  ()  () |
4 | ..  ##  ##  ..  // |     The computer's picture, any way up (0 of 3 made)
5 | ..  //  ()  ##  // |      ()  //      ..  ()          ..      //
  +--------------------+      ..              //      //  ()      ()  ..

Your slide (30 turns left): a1 b2 b3 b4 b5
> a1
You push a1 right.
The computer pushes a3 up.

    a   b   c   d   e
  +--------------------+     Your picture, any way up (0 of 3 made)
1 | ..  //  ()  ..  ## |      //  ..      ..  //          ..      ..
2 | ()  ##  //  //  () |      ..              ..      ..  //      //  ..
3 |     ..  ##  ()  () |
4 | ..  ##  ##  ..  // |     The computer's picture, any way up (0 of 3 made)
5 | ..  //  ()  ##  // |      ()  //      ..  ()          ..      //
  +--------------------+      ..              //      //  ()      ()  ..

Your slide (29 turns left): a4 a5 b3 c3 d3 e3
> c3
You push c3 left.
The computer pushes c1 down.

    a   b   c   d   e
  +--------------------+     Your picture, any way up (0 of 3 made)
1 | ..  //      ..  ## |      //  ..      ..  //          ..      ..
2 | ()  ##  ()  //  () |      ..              ..      ..  //      //  ..
3 | ..  ##  //  ()  () |
4 | ..  ##  ##  ..  // |     The computer's picture, any way up (0 of 3 made)
5 | ..  //  ()  ##  // |      ()  //      ..  ()          ..      //
  +--------------------+      ..              //      //  ()      ()  ..

Your slide (28 turns left): a1 b1 d1 e1
> a1
You push a1 right.
The computer pushes a2 up.

    a   b   c   d   e
  +--------------------+     Your picture, any way up (0 of 3 made)
1 | ()  ..  //  ..  ## |      //  ..      ..  //          ..      ..
2 |     ##  ()  //  () |      ..              ..      ..  //      //  ..
3 | ..  ##  //  ()  () |
4 | ..  ##  ##  ..  // |     The computer's picture, any way up (0 of 3 made)
5 | ..  //  ()  ##  // |      ()  //      ..  ()          ..      //
  +--------------------+      ..              //      //  ()      ()  ..

Your slide (27 turns left): a3 a4 a5 b2 c2 d2 e2
> a3
You push a3 up.
The computer pushes a4 up.

    a   b   c   d   e
  +--------------------+     Your picture, any way up (0 of 3 made)
1 | ()  ..  //  ..  ## |      //  ..      ..  //          ..      ..
2 | ..  ##  ()  //  () |      ..              ..      ..  //      //  ..
3 | ..  ##  //  ()  () |
4 |     ##  ##  ..  // |     The computer's picture, any way up (0 of 3 made)
5 | ..  //  ()  ##  // |      ()  //      ..  ()          ..      //
  +--------------------+      ..              //      //  ()      ()  ..

Your slide (26 turns left): a5 b4 c4 d4 e4
> a5
You push a5 up.
The computer pushes e5 left.

    a   b   c   d   e
  +--------------------+     Your picture, any way up (0 of 3 made)
1 | ()  ..  //  ..  ## |      //  ..      ..  //          ..      ..
2 | ..  ##  ()  //  () |      ..              ..      ..  //      //  ..
3 | ..  ##  //  ()  () |
4 | ..  ##  ##  ..  // |     The computer's picture, any way up (0 of 3 made)
5 | //  ()  ##  //     |      ()  //      ..  ()          ..      //
  +--------------------+      ..              //      //  ()      ()  ..

Your slide (25 turns left): e1 e2 e3 e4
> e4
You push e4 down.
The computer pushes e1 down.

    a   b   c   d   e
  +--------------------+
1 | ()  ..  //  ..     |
2 | ..  ##  ()  //  ## |
3 | ..  ##  //  ()  () |
4 | ..  ##  ## [..][()]|
5 | //  ()  ##  // [//]|
  +--------------------+

The computer's picture is made!

    a   b   c   d   e
  +--------------------+     Your picture, any way up (0 of 3 made)
1 | ()  ..  //  ..     |      //  ..      ..  //          ..      ..
2 | ..  ##  ()  //  ## |      ..              ..      ..  //      //  ..
3 | ..  ##  //  ()  () |
4 | ..  ##  ##  ..  () |     The computer's picture, any way up (1 of 3 made)
5 | //  ()  ##  //  // |      ##  ..      //  ##          //      ..
  +--------------------+      //              ..      ..  ##      ##  //

Your slide (24 turns left): a1 b1 c1 d1
> d1
You push d1 right.
The computer pushes a1 right.

    a   b   c   d   e
  +--------------------+     Your picture, any way up (0 of 3 made)
1 |     ()  ..  //  .. |      //  ..      ..  //          ..      ..
2 | ..  ##  ()  //  ## |      ..              ..      ..  //      //  ..
3 | ..  ##  //  ()  () |
4 | ..  ##  ##  ..  () |     The computer's picture, any way up (1 of 3 made)
5 | //  ()  ##  //  // |      ##  ..      //  ##          //      ..
  +--------------------+      //              ..      ..  ##      ##  //

Your slide (23 turns left): a2 a3 a4 a5
> a2
You push a2 up.
The computer pushes e2 left.

    a   b   c   d   e
  +--------------------+     Your picture, any way up (0 of 3 made)
1 | ..  ()  ..  //  .. |      //  ..      ..  //          ..      ..
2 | ##  ()  //  ##     |      ..              ..      ..  //      //  ..
3 | ..  ##  //  ()  () |
4 | ..  ##  ##  ..  () |     The computer's picture, any way up (1 of 3 made)
5 | //  ()  ##  //  // |      ##  ..      //  ##          //      ..
  +--------------------+      //              ..      ..  ##      ##  //

Your slide (22 turns left): e1 e3 e4 e5
> e1
You push e1 down.
The computer pushes d1 right.

    a   b   c   d   e
  +--------------------+     Your picture, any way up (0 of 3 made)
1 | ..  ()  ..      // |      //  ..      ..  //          ..      ..
2 | ##  ()  //  ##  .. |      ..              ..      ..  //      //  ..
3 | ..  ##  //  ()  () |
4 | ..  ##  ##  ..  () |     The computer's picture, any way up (1 of 3 made)
5 | //  ()  ##  //  // |      ##  ..      //  ##          //      ..
  +--------------------+      //              ..      ..  ##      ##  //

Your slide (21 turns left): a1 b1 c1 d2 d3 d4 d5
> a1
You push a1 right.

    a   b   c   d   e
  +--------------------+
1 |     ..  () [..][//]|
2 | ##  ()  //  ## [..]|
3 | ..  ##  //  ()  () |
4 | ..  ##  ##  ..  () |
5 | //  ()  ##  //  // |
  +--------------------+

Your picture is made!
The computer pushes a3 up.

    a   b   c   d   e
  +--------------------+     Your picture, any way up (1 of 3 made)
1 | ##  ..  ()  ..  // |      ()  ()      //  ()          //      ()
2 | ..  ()  //  ##  .. |      //              ()      ()  ()      ()  //
3 |     ##  //  ()  () |
4 | ..  ##  ##  ..  () |     The computer's picture, any way up (1 of 3 made)
5 | //  ()  ##  //  // |      ##  ..      //  ##          //      ..
  +--------------------+      //              ..      ..  ##      ##  //

Your slide (20 turns left): a4 a5 b3 c3 d3 e3
> b3
You push b3 left.
The computer pushes e3 left.

    a   b   c   d   e
  +--------------------+
1 | ##  ..  ()  ..  // |
2 |[..] ()  //  ##  .. |
3 |[##][//] ()  ()     |
4 |[..][##] ##  ..  () |
5 | //  ()  ##  //  // |
  +--------------------+

The computer's picture is made!

    a   b   c   d   e
  +--------------------+     Your picture, any way up (1 of 3 made)
1 | ##  ..  ()  ..  // |      ()  ()      //  ()          //      ()
2 | ..  ()  //  ##  .. |      //              ()      ()  ()      ()  //
3 | ##  //  ()  ()     |
4 | ..  ##  ##  ..  () |     The computer's picture, any way up (2 of 3 made)
5 | //  ()  ##  //  // |      //  ()      ..  //          ..      ()
  +--------------------+      ..              ()      ()  //      //  ..

Your slide (19 turns left): e1 e2 e4 e5
> e5
You push e5 up.
The computer pushes d5 right.

    a   b   c   d   e
  +--------------------+     Your picture, any way up (1 of 3 made)
1 | ##  ..  ()  ..  // |      ()  ()      //  ()          //      ()
2 | ..  ()  //  ##  .. |      //              ()      ()  ()      ()  //
3 | ##  //  ()  ()  () |
4 | ..  ##  ##  ..  // |     The computer's picture, any way up (2 of 3 made)
5 | //  ()  ##      // |      //  ()      ..  //          ..      ()
  +--------------------+      ..              ()      ()  //      //  ..

Your slide (18 turns left): a5 b5 c5 d1 d2 d3 d4
> hint
Your picture is 2 slides away, and the computer's is 1.
Type hint again for a slide.
Your slide (18 turns left): a5 b5 c5 d1 d2 d3 d4
> hint
Try c5. The computer can't make its picture in reply.
If every slide were yours, d2 a2 would give the computer the game.
Your slide (18 turns left): a5 b5 c5 d1 d2 d3 d4
You left the game. The score is you 1, computer 2.
