# A flip is reviewed, taken back and made again.
$ tmp/main --seed 5 --level hard
Two Pictures, One Gap (level hard, seed 5)

Make your picture appear anywhere in the tray, turned any way but not mirrored.
It counts no matter who slid, and you get a new one. The first to make 3 wins,
or whoever is ahead after 30 turns each.

  c2     push that tile, and those in front of it, into the gap
         (but never back against the previous slide)
  flip   turn your picture into its mirror image, once a game
  hint   say how far the pictures are, and the second time, suggest a slide
  try    show where slides would lead, as in try c2 c5
  back   take back your last turn, or several, as in back 3
  review list your turns, and say what you missed
  show   draw the tray again
  help   print these rules
  quit   leave the game

    a   b   c   d   e
  +--------------------+     Your picture, any way up (0 of 3 made)
1 | //  //  ()  ..  .. |      //  ##      ()  //          ()      ##
2 | ##  ()  ()  //  ## |      ()              ##      ##  //      //  ()
3 | ()  ##      ..  // |
4 | ..  ()  ##  //  ## |     The computer's picture, any way up (0 of 3 made)
5 | ()  ##  //  ..  .. |      //  //      //  //          //      //
  +--------------------+      //              //      //  //      //  //

Your slide (30 turns left): a3 b3 c1 c2 c4 c5 d3 e3
> flip
You flip your picture.

    a   b   c   d   e
  +--------------------+     Your picture, any way up (0 of 3 made)
1 | //  //  ()  ..  .. |      //  ()      ##  //          ##      ()
2 | ##  ()  ()  //  ## |      ##              ()      ()  //      //  ##
3 | ()  ##      ..  // |
4 | ..  ()  ##  //  ## |     The computer's picture, any way up (0 of 3 made)
5 | ()  ##  //  ..  .. |      //  //      //  //          //      //
  +--------------------+      //              //      //  //      //  //

Your slide (30 turns left): a3 b3 c1 c2 c4 c5 d3 e3
> b3
You push b3 right.
The computer pushes b4 up.

    a   b   c   d   e
  +--------------------+     Your picture, any way up (0 of 3 made)
1 | //  //  ()  ..  .. |      //  ()      ##  //          ##      ()
2 | ##  ()  ()  //  ## |      ##              ()      ()  //      //  ##
3 | ()  ()  ##  ..  // |
4 | ..      ##  //  ## |     The computer's picture, any way up (0 of 3 made)
5 | ()  ##  //  ..  .. |      //  //      //  //          //      //
  +--------------------+      //              //      //  //      //  //

Your slide (29 turns left): a4 b5 c4 d4 e4
> flip
You can't flip your picture: you've used your flip.
Your slide (29 turns left): a4 b5 c4 d4 e4
> review
1. flip b3 b4 (0-0) Missed a point. Better: c5
Your slide (29 turns left): a4 b5 c4 d4 e4
> back
Took back 1 turn.

    a   b   c   d   e
  +--------------------+     Your picture, any way up (0 of 3 made)
1 | //  //  ()  ..  .. |      //  ##      ()  //          ()      ##
2 | ##  ()  ()  //  ## |      ()              ##      ##  //      //  ()
3 | ()  ##      ..  // |
4 | ..  ()  ##  //  ## |     The computer's picture, any way up (0 of 3 made)
5 | ()  ##  //  ..  .. |      //  //      //  //          //      //
  +--------------------+      //              //      //  //      //  //

Your slide (30 turns left): a3 b3 c1 c2 c4 c5 d3 e3
> b3
You push b3 right.
The computer pushes b5 up.

    a   b   c   d   e
  +--------------------+     Your picture, any way up (0 of 3 made)
1 | //  //  ()  ..  .. |      //  ##      ()  //          ()      ##
2 | ##  ()  ()  //  ## |      ()              ##      ##  //      //  ()
3 | ()  ()  ##  ..  // |
4 | ..  ##  ##  //  ## |     The computer's picture, any way up (0 of 3 made)
5 | ()      //  ..  .. |      //  //      //  //          //      //
  +--------------------+      //              //      //  //      //  //

Your slide (29 turns left): a5 c5 d5 e5
> review
1. b3 b5 (0-0)
Your slide (29 turns left): a5 c5 d5 e5
> back
Took back 1 turn.

    a   b   c   d   e
  +--------------------+     Your picture, any way up (0 of 3 made)
1 | //  //  ()  ..  .. |      //  ##      ()  //          ()      ##
2 | ##  ()  ()  //  ## |      ()              ##      ##  //      //  ()
3 | ()  ##      ..  // |
4 | ..  ()  ##  //  ## |     The computer's picture, any way up (0 of 3 made)
5 | ()  ##  //  ..  .. |      //  //      //  //          //      //
  +--------------------+      //              //      //  //      //  //

Your slide (30 turns left): a3 b3 c1 c2 c4 c5 d3 e3
> flip
You flip your picture.

    a   b   c   d   e
  +--------------------+     Your picture, any way up (0 of 3 made)
1 | //  //  ()  ..  .. |      //  ()      ##  //          ##      ()
2 | ##  ()  ()  //  ## |      ##              ()      ()  //      //  ##
3 | ()  ##      ..  // |
4 | ..  ()  ##  //  ## |     The computer's picture, any way up (0 of 3 made)
5 | ()  ##  //  ..  .. |      //  //      //  //          //      //
  +--------------------+      //              //      //  //      //  //

Your slide (30 turns left): a3 b3 c1 c2 c4 c5 d3 e3
> b3
You push b3 right.
The computer pushes b4 up.

    a   b   c   d   e
  +--------------------+     Your picture, any way up (0 of 3 made)
1 | //  //  ()  ..  .. |      //  ()      ##  //          ##      ()
2 | ##  ()  ()  //  ## |      ##              ()      ()  //      //  ##
3 | ()  ()  ##  ..  // |
4 | ..      ##  //  ## |     The computer's picture, any way up (0 of 3 made)
5 | ()  ##  //  ..  .. |      //  //      //  //          //      //
  +--------------------+      //              //      //  //      //  //

Your slide (29 turns left): a4 b5 c4 d4 e4
> q
You left the game. The score is you 0, computer 0. Turns taken back: 2.
