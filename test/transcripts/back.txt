# Turns are taken back, and played again.
$ tmp/main --seed 94
Two Pictures, One Gap (level normal, seed 94)

Make your picture appear anywhere in the tray, turned any way but not mirrored.
It counts no matter who slid, and you get a new one. The first to make 3 wins,
or whoever is ahead after 30 turns each.

  c2     push that tile, and those in front of it, into the gap
         (but never back against the previous slide)
  flip   turn your picture into its mirror image, once a game
  hint   say how far the pictures are, and the second time, suggest a slide
  try    show where slides would lead, as in try c2 c5
  back   take back your last turn, or several, as in back 3
  review list your turns, and say what you missed
  show   draw the tray again
  help   print these rules
  quit   leave the game

    a   b   c   d   e
  +--------------------+     Your picture, any way up (0 of 3 made)
1 | //  ..  //  ()  () |      //  ..      ##  //          ##      ..
2 | ()  //  ..  ##  ## |      ##              ..      ..  //      //  ##
3 |     ..  ()  ..  ## |
4 | //  ..  ()  //  () |     The computer's picture, any way up (0 of 3 made)
5 | ..  ##  ##  ##  // |      //  ##      //  //          //      ##
  +--------------------+      //              ##      ##  //      //  //

Your slide (30 turns left): a1 a2 a4 a5 b3 c3 d3 e3
> a1
You push a1 down.
The computer pushes e1 left.

    a   b   c   d   e
  +--------------------+     Your picture, any way up (0 of 3 made)
1 | ..  //  ()  ()     |      //  ..      ##  //          ##      ..
2 | //  //  ..  ##  ## |      ##              ..      ..  //      //  ##
3 | ()  ..  ()  ..  ## |
4 | //  ..  ()  //  () |     The computer's picture, any way up (0 of 3 made)
5 | ..  ##  ##  ##  // |      //  ##      //  //          //      ##
  +--------------------+      //              ##      ##  //      //  //

Your slide (29 turns left): e2 e3 e4 e5
> e4
You push e4 up.
The computer pushes d4 right.

    a   b   c   d   e
  +--------------------+
1 | ..  //  ()  ()  ## |
2 | //  //  ..  ##  ## |
3 | ()  ..  ()  ..  () |
4 | //  ..  ()     [//]|
5 | ..  ##  ## [##][//]|
  +--------------------+

The computer's picture is made!

    a   b   c   d   e
  +--------------------+     Your picture, any way up (0 of 3 made)
1 | ..  //  ()  ()  ## |      //  ..      ##  //          ##      ..
2 | //  //  ..  ##  ## |      ##              ..      ..  //      //  ##
3 | ()  ..  ()  ..  () |
4 | //  ..  ()      // |     The computer's picture, any way up (1 of 3 made)
5 | ..  ##  ##  ##  // |      ..  ##      ##  ..          ##      ##
  +--------------------+      ##              ##      ##  ..      ..  ##

Your slide (28 turns left): a4 b4 c4 d1 d2 d3 d5
> hint
Your picture is 1 slide away, and the computer's is 2.
Type hint again for a slide.
Your slide (28 turns left): a4 b4 c4 d1 d2 d3 d5
> back
Took back 1 turn.

    a   b   c   d   e
  +--------------------+     Your picture, any way up (0 of 3 made)
1 | ..  //  ()  ()     |      //  ..      ##  //          ##      ..
2 | //  //  ..  ##  ## |      ##              ..      ..  //      //  ##
3 | ()  ..  ()  ..  ## |
4 | //  ..  ()  //  () |     The computer's picture, any way up (0 of 3 made)
5 | ..  ##  ##  ##  // |      //  ##      //  //          //      ##
  +--------------------+      //              ##      ##  //      //  //

Your slide (29 turns left): e2 e3 e4 e5
> hint
Your picture is 2 slides away, and the computer's is 2.
Type hint again for a slide.
Your slide (29 turns left): e2 e3 e4 e5
> e4
You push e4 up.
The computer pushes d4 right.

    a   b   c   d   e
  +--------------------+
1 | ..  //  ()  ()  ## |
2 | //  //  ..  ##  ## |
3 | ()  ..  ()  ..  () |
4 | //  ..  ()     [//]|
5 | ..  ##  ## [##][//]|
  +--------------------+

The computer's picture is made!

    a   b   c   d   e
  +--------------------+     Your picture, any way up (0 of 3 made)
1 | ..  //  ()  ()  ## |      //  ..      ##  //          ##      ..
2 | //  //  ..  ##  ## |      ##              ..      ..  //      //  ##
3 | ()  ..  ()  ..  () |
4 | //  ..  ()      // |     The computer's picture, any way up (1 of 3 made)
5 | ..  ##  ##  ##  // |      ..  ##      ##  ..          ##      ##
  +--------------------+      ##              ##      ##  ..      ..  ##

Your slide (28 turns left): a4 b4 c4 d1 d2 d3 d5
> back 3
You can't go back that far.
Your slide (28 turns left): a4 b4 c4 d1 d2 d3 d5
> back 0
That isn't a tile or a command. Name a tile, as in c2, or type help.
Your slide (28 turns left): a4 b4 c4 d1 d2 d3 d5
> back 2
Took back 2 turns.

    a   b   c   d   e
  +--------------------+     Your picture, any way up (0 of 3 made)
1 | //  ..  //  ()  () |      //  ..      ##  //          ##      ..
2 | ()  //  ..  ##  ## |      ##              ..      ..  //      //  ##
3 |     ..  ()  ..  ## |
4 | //  ..  ()  //  () |     The computer's picture, any way up (0 of 3 made)
5 | ..  ##  ##  ##  // |      //  ##      //  //          //      ##
  +--------------------+      //              ##      ##  //      //  //

Your slide (30 turns left): a1 a2 a4 a5 b3 c3 d3 e3
> review
No turns yet.
Your slide (30 turns left): a1 a2 a4 a5 b3 c3 d3 e3
> quit
You left the game. The score is you 0, computer 0. Turns taken back: 3.
