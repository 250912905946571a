# A flip in the first turn is taken back.
$ tmp/main --seed 2
Two Pictures, One Gap (level normal, seed 2)

Make your picture appear anywhere in the tray, turned any way but not mirrored.
It counts no matter who slid, and you get a new one. The first to make 3 wins,
or whoever is ahead after 30 turns each.

  c2     push that tile, and those in front of it, into the gap
         (but never back against the previous slide)
  flip   turn your picture into its mirror image, once a game
  hint   say how far the pictures are, and the second time, suggest a slide
  try    show where slides would lead, as in try c2 c5
  back   take back your last turn, or several, as in back 3
  review list your turns, and say what you missed
  show   draw the tray again
  help   print these rules
  quit   leave the game

    a   b   c   d   e
  +--------------------+     Your picture, any way up (0 of 3 made)
1 | ..      ()  ##  () |      ##  ##      ..  ##          ..      ##
2 | ()  //  //  //  ## |      ..              ##      ##  ##      ##  ..
3 | ..  ##  ()  ##  // |
4 | ()  ..  //  ..  // |     The computer's picture, any way up (0 of 3 made)
5 | ()  ..  ##  ..  ## |      //  //      ..  //          ..      //
  +--------------------+      ..              //      //  //      //  ..

Your slide (30 turns left): a1 b2 b3 b4 b5 c1 d1 e1
> flip
You flip your picture.

    a   b   c   d   e
  +--------------------+     Your picture, any way up (0 of 3 made)
1 | ..      ()  ##  () |      ##  ..      ##  ##          ##      ..
2 | ()  //  //  //  ## |      ##              ..      ..  ##      ##  ##
3 | ..  ##  ()  ##  // |
4 | ()  ..  //  ..  // |     The computer's picture, any way up (0 of 3 made)
5 | ()  ..  ##  ..  ## |      //  //      ..  //          ..      //
  +--------------------+      ..              //      //  //      //  ..

Your slide (30 turns left): a1 b2 b3 b4 b5 c1 d1 e1
> hint
Your picture is 3 slides away, and the computer's is 2.
Type hint again for a slide.
Your slide (30 turns left): a1 b2 b3 b4 b5 c1 d1 e1
> back 2
You can't go back that far.
Your slide (30 turns left): a1 b2 b3 b4 b5 c1 d1 e1
> back
Took back your flip.

    a   b   c   d   e
  +--------------------+     Your picture, any way up (0 of 3 made)
1 | ..      ()  ##  () |      ##  ##      ..  ##          ..      ##
2 | ()  //  //  //  ## |      ..              ##      ##  ##      ##  ..
3 | ..  ##  ()  ##  // |
4 | ()  ..  //  ..  // |     The computer's picture, any way up (0 of 3 made)
5 | ()  ..  ##  ..  ## |      //  //      ..  //          ..      //
  +--------------------+      ..              //      //  //      //  ..

Your slide (30 turns left): a1 b2 b3 b4 b5 c1 d1 e1
> hint
Your picture is 2 slides away, and the computer's is 2.
Type hint again for a slide.
Your slide (30 turns left): a1 b2 b3 b4 b5 c1 d1 e1
> back
You can't go back that far.
Your slide (30 turns left): a1 b2 b3 b4 b5 c1 d1 e1
> flip
You flip your picture.

    a   b   c   d   e
  +--------------------+     Your picture, any way up (0 of 3 made)
1 | ..      ()  ##  () |      ##  ..      ##  ##          ##      ..
2 | ()  //  //  //  ## |      ##              ..      ..  ##      ##  ##
3 | ..  ##  ()  ##  // |
4 | ()  ..  //  ..  // |     The computer's picture, any way up (0 of 3 made)
5 | ()  ..  ##  ..  ## |      //  //      ..  //          ..      //
  +--------------------+      ..              //      //  //      //  ..

Your slide (30 turns left): a1 b2 b3 b4 b5 c1 d1 e1
> back 1
Took back your flip.

    a   b   c   d   e
  +--------------------+     Your picture, any way up (0 of 3 made)
1 | ..      ()  ##  () |      ##  ##      ..  ##          ..      ##
2 | ()  //  //  //  ## |      ..              ##      ##  ##      ##  ..
3 | ..  ##  ()  ##  // |
4 | ()  ..  //  ..  // |     The computer's picture, any way up (0 of 3 made)
5 | ()  ..  ##  ..  ## |      //  //      ..  //          ..      //
  +--------------------+      ..              //      //  //      //  ..

Your slide (30 turns left): a1 b2 b3 b4 b5 c1 d1 e1
> d1
You push d1 left.
The computer pushes d4 up.

    a   b   c   d   e
  +--------------------+
1 | ..  ()  ##  //  () |
2 | ()  //  // [##][##]|
3 | ..  ##  () [..] // |
4 | ()  ..  //      // |
5 | ()  ..  ##  ..  ## |
  +--------------------+

Your picture is made!

    a   b   c   d   e
  +--------------------+
1 | ..  ()  ##  //  () |
2 | ()  //  //  ##  ## |
3 | ..  ##  () [..][//]|
4 | ()  ..  //     [//]|
5 | ()  ..  ##  ..  ## |
  +--------------------+

The computer's picture is made!

    a   b   c   d   e
  +--------------------+     Your picture, any way up (1 of 3 made)
1 | ..  ()  ##  //  () |      ()  //      ()  ()          ()      //
2 | ()  //  //  ##  ## |      ()              //      //  ()      ()  ()
3 | ..  ##  ()  ..  // |
4 | ()  ..  //      // |     The computer's picture, any way up (1 of 3 made)
5 | ()  ..  ##  ..  ## |      ##  ##      //  ##          //      ##
  +--------------------+      //              ##      ##  ##      ##  //

Your slide (29 turns left): a4 b4 c4 d5 e4
> review
1. d1 d4 (1-1) Missed a block. Better: a1 b4 b5 c1 e1
Your slide (29 turns left): a4 b4 c4 d5 e4
> quit
You left the game. The score is you 1, computer 1.
