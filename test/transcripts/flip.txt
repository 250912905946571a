# Hints and try follow a flip.
$ tmp/main --seed 5
Two Pictures, One Gap (level normal, seed 5)

Make your picture appear anywhere in the tray, turned any way but not mirrored.
It counts no matter who slid, and you get a new one. The first to make 3 wins,
or whoever is ahead after 30 turns each.

  c2     push that tile, and those in front of it, into the gap
         (but never back against the previous slide)
  flip   turn your picture into its mirror image, once a game
  hint   say how far the pictures are, and the second time, suggest a slide
  try    show where slides would lead, as in try c2 c5
  back   take back your last turn, or several, as in back 3
  review list your turns, and say what you missed
  show   draw the tray again
  help   print these rules
  quit   leave the game

    a   b   c   d   e
  +--------------------+     Your picture, any way up (0 of 3 made)
1 | //  //  ()  ..  .. |      //  ##      ()  //          ()      ##
2 | ##  ()  ()  //  ## |      ()              ##      ##  //      //  ()
3 | ()  ##      ..  // |
4 | ..  ()  ##  //  ## |     The computer's picture, any way up (0 of 3 made)
5 | ()  ##  //  ..  .. |      //  //      //  //          //      //
  +--------------------+      //              //      //  //      //  //

Your slide (30 turns left): a3 b3 c1 c2 c4 c5 d3 e3
> hint
Your picture is 2 slides away, and the computer's is 2.
Type hint again for a slide.
Your slide (30 turns left): a3 b3 c1 c2 c4 c5 d3 e3
> flip 1
That isn't a tile or a command. Name a tile, as in c2, or type help.
Your slide (30 turns left): a3 b3 c1 c2 c4 c5 d3 e3
> try flip
That isn't a tile or a command. Name a tile, as in c2, or type help.
Your slide (30 turns left): a3 b3 c1 c2 c4 c5 d3 e3
>  FLIP 
You flip your picture.

    a   b   c   d   e
  +--------------------+     Your picture, any way up (0 of 3 made)
1 | //  //  ()  ..  .. |      //  ()      ##  //          ##      ()
2 | ##  ()  ()  //  ## |      ##              ()      ()  //      //  ##
3 | ()  ##      ..  // |
4 | ..  ()  ##  //  ## |     The computer's picture, any way up (0 of 3 made)
5 | ()  ##  //  ..  .. |      //  //      //  //          //      //
  +--------------------+      //              //      //  //      //  //

Your slide (30 turns left): a3 b3 c1 c2 c4 c5 d3 e3
> hint
Your picture is 1 slide away, and the computer's is 2.
Type hint again for a slide.
Your slide (30 turns left): a3 b3 c1 c2 c4 c5 d3 e3
> flip
You can't flip your picture: you've used your flip.
Your slide (30 turns left): a3 b3 c1 c2 c4 c5 d3 e3
> hint
Try c5. It makes your picture.
Your slide (30 turns left): a3 b3 c1 c2 c4 c5 d3 e3
> try c5
You would push c5 up.

    a   b   c   d   e
  +--------------------+
1 | //  //  ()  ..  .. |
2 | ##  ()  ()  //  ## |
3 | ()  ## [##] ..  // |
4 | .. [()][//] //  ## |
5 | ()  ##      ..  .. |
  +--------------------+

Your picture would be made.
Your slide (30 turns left): a3 b3 c1 c2 c4 c5 d3 e3
> back
Took back your flip.

    a   b   c   d   e
  +--------------------+     Your picture, any way up (0 of 3 made)
1 | //  //  ()  ..  .. |      //  ##      ()  //          ()      ##
2 | ##  ()  ()  //  ## |      ()              ##      ##  //      //  ()
3 | ()  ##      ..  // |
4 | ..  ()  ##  //  ## |     The computer's picture, any way up (0 of 3 made)
5 | ()  ##  //  ..  .. |      //  //      //  //          //      //
  +--------------------+      //              //      //  //      //  //

Your slide (30 turns left): a3 b3 c1 c2 c4 c5 d3 e3
> review
No turns yet.
Your slide (30 turns left): a3 b3 c1 c2 c4 c5 d3 e3
> show

    a   b   c   d   e
  +--------------------+     Your picture, any way up (0 of 3 made)
1 | //  //  ()  ..  .. |      //  ##      ()  //          ()      ##
2 | ##  ()  ()  //  ## |      ()              ##      ##  //      //  ()
3 | ()  ##      ..  // |
4 | ..  ()  ##  //  ## |     The computer's picture, any way up (0 of 3 made)
5 | ()  ##  //  ..  .. |      //  //      //  //          //      //
  +--------------------+      //              //      //  //      //  //

Your slide (30 turns left): a3 b3 c1 c2 c4 c5 d3 e3
> quit
You left the game. The score is you 0, computer 0.
