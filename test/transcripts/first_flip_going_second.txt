# A flip after the computer's opening slide is taken back, with turns and alone.
$ tmp/main --seed 5 --second
Two Pictures, One Gap (level normal, seed 5)

Make your picture appear anywhere in the tray, turned any way but not mirrored.
It counts no matter who slid, and you get a new one. The first to make 3 wins,
or whoever is ahead after 30 turns each.

  c2     push that tile, and those in front of it, into the gap
         (but never back against the previous slide)
  flip   turn your picture into its mirror image, once a game
  hint   say how far the pictures are, and the second time, suggest a slide
  try    show where slides would lead, as in try c2 c5
  back   take back your last turn, or several, as in back 3
  review list your turns, and say what you missed
  show   draw the tray again
  help   print these rules
  quit   leave the game

The computer pushes e3 left.

    a   b   c   d   e
  +--------------------+     Your picture, any way up (0 of 3 made)
1 | //  //  ()  ..  .. |      //  ##      ()  //          ()      ##
2 | ##  ()  ()  //  ## |      ()              ##      ##  //      //  ()
3 | ()  ##  ..  //     |
4 | ..  ()  ##  //  ## |     The computer's picture, any way up (0 of 3 made)
5 | ()  ##  //  ..  .. |      //  //      //  //          //      //
  +--------------------+      //              //      //  //      //  //

Your slide (30 turns left): e1 e2 e4 e5
> flip
You flip your picture.

    a   b   c   d   e
  +--------------------+     Your picture, any way up (0 of 3 made)
1 | //  //  ()  ..  .. |      //  ()      ##  //          ##      ()
2 | ##  ()  ()  //  ## |      ##              ()      ()  //      //  ##
3 | ()  ##  ..  //     |
4 | ..  ()  ##  //  ## |     The computer's picture, any way up (0 of 3 made)
5 | ()  ##  //  ..  .. |      //  //      //  //          //      //
  +--------------------+      //              //      //  //      //  //

Your slide (30 turns left): e1 e2 e4 e5
> back
Took back your flip.

    a   b   c   d   e
  +--------------------+     Your picture, any way up (0 of 3 made)
1 | //  //  ()  ..  .. |      //  ##      ()  //          ()      ##
2 | ##  ()  ()  //  ## |      ()              ##      ##  //      //  ()
3 | ()  ##  ..  //     |
4 | ..  ()  ##  //  ## |     The computer's picture, any way up (0 of 3 made)
5 | ()  ##  //  ..  .. |      //  //      //  //          //      //
  +--------------------+      //              //      //  //      //  //

Your slide (30 turns left): e1 e2 e4 e5
> flip
You flip your picture.

    a   b   c   d   e
  +--------------------+     Your picture, any way up (0 of 3 made)
1 | //  //  ()  ..  .. |      //  ()      ##  //          ##      ()
2 | ##  ()  ()  //  ## |      ##              ()      ()  //      //  ##
3 | ()  ##  ..  //     |
4 | ..  ()  ##  //  ## |     The computer's picture, any way up (0 of 3 made)
5 | ()  ##  //  ..  .. |      //  //      //  //          //      //
  +--------------------+      //              //      //  //      //  //

Your slide (30 turns left): e1 e2 e4 e5
> e1
You push e1 down.
The computer pushes d1 right.

    a   b   c   d   e
  +--------------------+     Your picture, any way up (0 of 3 made)
1 | //  //  ()      .. |      //  ()      ##  //          ##      ()
2 | ##  ()  ()  //  .. |      ##              ()      ()  //      //  ##
3 | ()  ##  ..  //  ## |
4 | ..  ()  ##  //  ## |     The computer's picture, any way up (0 of 3 made)
5 | ()  ##  //  ..  .. |      //  //      //  //          //      //
  +--------------------+      //              //      //  //      //  //

Your slide (29 turns left): a1 b1 c1 d2 d3 d4 d5
> b1
You push b1 right.
The computer pushes a1 right.

    a   b   c   d   e
  +--------------------+     Your picture, any way up (0 of 3 made)
1 |     //  //  ()  .. |      //  ()      ##  //          ##      ()
2 | ##  ()  ()  //  .. |      ##              ()      ()  //      //  ##
3 | ()  ##  ..  //  ## |
4 | ..  ()  ##  //  ## |     The computer's picture, any way up (0 of 3 made)
5 | ()  ##  //  ..  .. |      //  //      //  //          //      //
  +--------------------+      //              //      //  //      //  //

Your slide (28 turns left): a2 a3 a4 a5
> back 2
Took back 2 turns.

    a   b   c   d   e
  +--------------------+     Your picture, any way up (0 of 3 made)
1 | //  //  ()  ..  .. |      //  ##      ()  //          ()      ##
2 | ##  ()  ()  //  ## |      ()              ##      ##  //      //  ()
3 | ()  ##  ..  //     |
4 | ..  ()  ##  //  ## |     The computer's picture, any way up (0 of 3 made)
5 | ()  ##  //  ..  .. |      //  //      //  //          //      //
  +--------------------+      //              //      //  //      //  //

Your slide (30 turns left): e1 e2 e4 e5
> back
You can't go back that far.
Your slide (30 turns left): e1 e2 e4 e5
> e1
You push e1 down.
The computer pushes b1 right.

    a   b   c   d   e
  +--------------------+     Your picture, any way up (0 of 3 made)
1 | //      //  ()  .. |      //  ##      ()  //          ()      ##
2 | ##  ()  ()  //  .. |      ()              ##      ##  //      //  ()
3 | ()  ##  ..  //  ## |
4 | ..  ()  ##  //  ## |     The computer's picture, any way up (0 of 3 made)
5 | ()  ##  //  ..  .. |      //  //      //  //          //      //
  +--------------------+      //              //      //  //      //  //

Your slide (29 turns left): a1 b2 b3 b4 b5
> review
1. e1 b1 (0-0)
Your slide (29 turns left): a1 b2 b3 b4 b5
> back
Took back 1 turn.

    a   b   c   d   e
  +--------------------+     Your picture, any way up (0 of 3 made)
1 | //  //  ()  ..  .. |      //  ##      ()  //          ()      ##
2 | ##  ()  ()  //  ## |      ()              ##      ##  //      //  ()
3 | ()  ##  ..  //     |
4 | ..  ()  ##  //  ## |     The computer's picture, any way up (0 of 3 made)
5 | ()  ##  //  ..  .. |      //  //      //  //          //      //
  +--------------------+      //              //      //  //      //  //

Your slide (30 turns left): e1 e2 e4 e5
> flip
You flip your picture.

    a   b   c   d   e
  +--------------------+     Your picture, any way up (0 of 3 made)
1 | //  //  ()  ..  .. |      //  ()      ##  //          ##      ()
2 | ##  ()  ()  //  ## |      ##              ()      ()  //      //  ##
3 | ()  ##  ..  //     |
4 | ..  ()  ##  //  ## |     The computer's picture, any way up (0 of 3 made)
5 | ()  ##  //  ..  .. |      //  //      //  //          //      //
  +--------------------+      //              //      //  //      //  //

Your slide (30 turns left): e1 e2 e4 e5
> back 1
Took back your flip.

    a   b   c   d   e
  +--------------------+     Your picture, any way up (0 of 3 made)
1 | //  //  ()  ..  .. |      //  ##      ()  //          ()      ##
2 | ##  ()  ()  //  ## |      ()              ##      ##  //      //  ()
3 | ()  ##  ..  //     |
4 | ..  ()  ##  //  ## |     The computer's picture, any way up (0 of 3 made)
5 | ()  ##  //  ..  .. |      //  //      //  //          //      //
  +--------------------+      //              //      //  //      //  //

Your slide (30 turns left): e1 e2 e4 e5
> review
No turns yet.
Your slide (30 turns left): e1 e2 e4 e5
> quit
You left the game. The score is you 0, computer 0. Turns taken back: 3.
