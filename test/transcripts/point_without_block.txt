# A hint takes a point that leaves the computer's picture one slide away.
$ tmp/main --seed 40164 --level easy
Two Pictures, One Gap (level easy, seed 40164)

Make your picture appear anywhere in the tray, turned any way but not mirrored.
It counts no matter who slid, and you get a new one. The first to make 3 wins,
or whoever is ahead after 30 turns each.

  c2     push that tile, and those in front of it, into the gap
         (but never back against the previous slide)
  flip   turn your picture into its mirror image, once a game
  hint   say how far the pictures are, and the second time, suggest a slide
  try    show where slides would lead, as in try c2 c5
  back   take back your last turn, or several, as in back 3
  review list your turns, and say what you missed
  show   draw the tray again
  help   print these rules
  quit   leave the game

    a   b   c   d   e
  +--------------------+     Your picture, any way up (0 of 3 made)
1 | ..  ##  //  //  // |      ..  ##      //  ..          //      ##
2 | ()  ()  //  ()  // |      //              ##      ##  ..      ..  //
3 | ##  //  ##  ()  ## |
4 | ..  ..  ..  ..  () |     The computer's picture, any way up (0 of 3 made)
5 | ##  ..      ()  ## |      ()  //      ..  ()          ..      //
  +--------------------+      ..              //      //  ()      ()  ..

Your slide (30 turns left): a5 b5 c1 c2 c3 c4 d5 e5
> b5
You push b5 right.
The computer pushes a5 right.

    a   b   c   d   e
  +--------------------+     Your picture, any way up (0 of 3 made)
1 | ..  ##  //  //  // |      ..  ##      //  ..          //      ##
2 | ()  ()  //  ()  // |      //              ##      ##  ..      ..  //
3 | ##  //  ##  ()  ## |
4 | ..  ..  ..  ..  () |     The computer's picture, any way up (0 of 3 made)
5 |     ##  ..  ()  ## |      ()  //      ..  ()          ..      //
  +--------------------+      ..              //      //  ()      ()  ..

Your slide (29 turns left): a1 a2 a3 a4
> hint
Your picture is 1 slide away, and the computer's is 1.
Type hint again for a slide.
Your slide (29 turns left): a1 a2 a3 a4
> hint
Try a2. It makes your picture, but the computer's is one slide away.
Your slide (29 turns left): a1 a2 a3 a4
> a2
You push a2 down.

    a   b   c   d   e
  +--------------------+
1 | ..  ##  //  //  // |
2 |     ()  //  ()  // |
3 | () [//] ##  ()  ## |
4 |[##][..] ..  ..  () |
5 | ..  ##  ..  ()  ## |
  +--------------------+

Your picture is made!
The computer pushes a1 down.

    a   b   c   d   e
  +--------------------+
1 |     ##  //  //  // |
2 |[..][()] //  ()  // |
3 | () [//] ##  ()  ## |
4 | ##  ..  ..  ..  () |
5 | ..  ##  ..  ()  ## |
  +--------------------+

The computer's picture is made!

    a   b   c   d   e
  +--------------------+     Your picture, any way up (1 of 3 made)
1 |     ##  //  //  // |      //  ##      ##  //          ##      ##
2 | ..  ()  //  ()  // |      ##              ##      ##  //      //  ##
3 | ()  //  ##  ()  ## |
4 | ##  ..  ..  ..  () |     The computer's picture, any way up (1 of 3 made)
5 | ..  ##  ..  ()  ## |      ..  //      ()  ..          ()      //
  +--------------------+      ()              //      //  ..      ..  ()

Your slide (28 turns left): b1 c1 d1 e1
> review
1. b5 a5 (0-0)
2. a2 a1 (1-1)
Your slide (28 turns left): b1 c1 d1 e1
You left the game. The score is you 1, computer 1.
