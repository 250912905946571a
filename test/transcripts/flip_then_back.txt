# A flip is taken back before its slide.
$ tmp/main --seed 76 --level easy
Two Pictures, One Gap (level easy, seed 76)

Make your picture appear anywhere in the tray, turned any way but not mirrored.
It counts no matter who slid, and you get a new one. The first to make 3 wins,
or whoever is ahead after 30 turns each.

  c2     push that tile, and those in front of it, into the gap
         (but never back against the previous slide)
  flip   turn your picture into its mirror image, once a game
  hint   say how far the pictures are, and the second time, suggest a slide
  try    show where slides would lead, as in try c2 c5
  back   take back your last turn, or several, as in back 3
  review list your turns, and say what you missed
  show   draw the tray again
  help   print these rules
  quit   leave the game

    a   b   c   d   e
  +--------------------+     Your picture, any way up (0 of 3 made)
1 | ()  ..  ..  ..  () |      ..  //      ##  ..          ##      //
2 | ..  ##  ##  ##  // |      ##              //      //  ..      ..  ##
3 | ##  //  ()  ..  () |
4 | //  ##  ##  //  // |     The computer's picture, any way up (0 of 3 made)
5 | //  ()  ()  ..     |      //  ()      ()  //          ()      ()
  +--------------------+      ()              ()      ()  //      //  ()

Your slide (30 turns left): a5 b5 c5 d5 e1 e2 e3 e4
> a5
You push a5 right.
The computer pushes a4 down.

    a   b   c   d   e
  +--------------------+     Your picture, any way up (0 of 3 made)
1 | ()  ..  ..  ..  () |      ..  //      ##  ..          ##      //
2 | ..  ##  ##  ##  // |      ##              //      //  ..      ..  ##
3 | ##  //  ()  ..  () |
4 |     ##  ##  //  // |     The computer's picture, any way up (0 of 3 made)
5 | //  //  ()  ()  .. |      //  ()      ()  //          ()      ()
  +--------------------+      ()              ()      ()  //      //  ()

Your slide (29 turns left): a1 a2 a3 b4 c4 d4 e4
> flip
You flip your picture.

    a   b   c   d   e
  +--------------------+     Your picture, any way up (0 of 3 made)
1 | ()  ..  ..  ..  () |      ..  ##      //  ..          //      ##
2 | ..  ##  ##  ##  // |      //              ##      ##  ..      ..  //
3 | ##  //  ()  ..  () |
4 |     ##  ##  //  // |     The computer's picture, any way up (0 of 3 made)
5 | //  //  ()  ()  .. |      //  ()      ()  //          ()      ()
  +--------------------+      ()              ()      ()  //      //  ()

Your slide (29 turns left): a1 a2 a3 b4 c4 d4 e4
> back
Took back 1 turn.

    a   b   c   d   e
  +--------------------+     Your picture, any way up (0 of 3 made)
1 | ()  ..  ..  ..  () |      ..  //      ##  ..          ##      //
2 | ..  ##  ##  ##  // |      ##              //      //  ..      ..  ##
3 | ##  //  ()  ..  () |
4 | //  ##  ##  //  // |     The computer's picture, any way up (0 of 3 made)
5 | //  ()  ()  ..     |      //  ()      ()  //          ()      ()
  +--------------------+      ()              ()      ()  //      //  ()

Your slide (30 turns left): a5 b5 c5 d5 e1 e2 e3 e4
> a5
You push a5 right.
The computer pushes a4 down.

    a   b   c   d   e
  +--------------------+     Your picture, any way up (0 of 3 made)
1 | ()  ..  ..  ..  () |      ..  //      ##  ..          ##      //
2 | ..  ##  ##  ##  // |      ##              //      //  ..      ..  ##
3 | ##  //  ()  ..  () |
4 |     ##  ##  //  // |     The computer's picture, any way up (0 of 3 made)
5 | //  //  ()  ()  .. |      //  ()      ()  //          ()      ()
  +--------------------+      ()              ()      ()  //      //  ()

Your slide (29 turns left): a1 a2 a3 b4 c4 d4 e4
> flip
You flip your picture.

    a   b   c   d   e
  +--------------------+     Your picture, any way up (0 of 3 made)
1 | ()  ..  ..  ..  () |      ..  ##      //  ..          //      ##
2 | ..  ##  ##  ##  // |      //              ##      ##  ..      ..  //
3 | ##  //  ()  ..  () |
4 |     ##  ##  //  // |     The computer's picture, any way up (0 of 3 made)
5 | //  //  ()  ()  .. |      //  ()      ()  //          ()      ()
  +--------------------+      ()              ()      ()  //      //  ()

Your slide (29 turns left): a1 a2 a3 b4 c4 d4 e4
> a2
You push a2 down.
The computer pushes a1 down.

    a   b   c   d   e
  +--------------------+     Your picture, any way up (0 of 3 made)
1 |     ..  ..  ..  () |      ..  ##      //  ..          //      ##
2 | ()  ##  ##  ##  // |      //              ##      ##  ..      ..  //
3 | ..  //  ()  ..  () |
4 | ##  ##  ##  //  // |     The computer's picture, any way up (0 of 3 made)
5 | //  //  ()  ()  .. |      //  ()      ()  //          ()      ()
  +--------------------+      ()              ()      ()  //      //  ()

Your slide (28 turns left): b1 c1 d1 e1
> review
1. a5 a4 (0-0)
2. flip a2 a1 (0-0)
Your slide (28 turns left): b1 c1 d1 e1
> back 2
Took back 2 turns.

    a   b   c   d   e
  +--------------------+     Your picture, any way up (0 of 3 made)
1 | ()  ..  ..  ..  () |      ..  //      ##  ..          ##      //
2 | ..  ##  ##  ##  // |      ##              //      //  ..      ..  ##
3 | ##  //  ()  ..  () |
4 | //  ##  ##  //  // |     The computer's picture, any way up (0 of 3 made)
5 | //  ()  ()  ..     |      //  ()      ()  //          ()      ()
  +--------------------+      ()              ()      ()  //      //  ()

Your slide (30 turns left): a5 b5 c5 d5 e1 e2 e3 e4
> quit
You left the game. The score is you 0, computer 0. Turns taken back: 3.
