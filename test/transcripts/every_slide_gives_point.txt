# A hint says that every slide makes the computer's picture.
$ tmp/main --seed 40049 --level hard --second
Two Pictures, One Gap (level hard, seed 40049)

Make your picture appear anywhere in the tray, turned any way but not mirrored.
It counts no matter who slid, and you get a new one. The first to make 3 wins,
or whoever is ahead after 30 turns each.

  c2     push that tile, and those in front of it, into the gap
         (but never back against the previous slide)
  flip   turn your picture into its mirror image, once a game
  hint   say how far the pictures are, and the second time, suggest a slide
  try    show where slides would lead, as in try c2 c5
  back   take back your last turn, or several, as in back 3
  review list your turns, and say what you missed
  show   draw the tray again
  help   print these rules
  quit   leave the game

The computer pushes a2 right.

    a   b   c   d   e
  +--------------------+     Your picture, any way up (0 of 3 made)
1 | ()  //  ..  ##  ## |      ##  //      ##  ##          ##      //
2 |     ..  ##  ..  () |      ##              //      //  ##      ##  ##
3 | ()  ..  ..  //  // |
4 | ##  ()  //  ()  // |     The computer's picture, any way up (0 of 3 made)
5 | ..  ()  //  ##  ## |      ()  ()      ..  ()          ..      ()
  +--------------------+      ..              ()      ()  ()      ()  ..

Your slide (30 turns left): a1 a3 a4 a5
> hint
Your picture is 2 slides away, and the computer's is 1.
Type hint again for a slide.
Your slide (30 turns left): a1 a3 a4 a5
> hint
Try a3. Every slide makes the computer's picture.
If every slide were yours, a4 e4 would make the computer's picture on the way to yours.
Your slide (30 turns left): a1 a3 a4 a5
> a3
You push a3 up.

    a   b   c   d   e
  +--------------------+
1 |[()] //  ..  ##  ## |
2 |[()][..] ##  ..  () |
3 |     ..  ..  //  // |
4 | ##  ()  //  ()  // |
5 | ..  ()  //  ##  ## |
  +--------------------+

The computer's picture is made!
The computer pushes c3 left.

    a   b   c   d   e
  +--------------------+     Your picture, any way up (0 of 3 made)
1 | ()  //  ..  ##  ## |      ##  //      ##  ##          ##      //
2 | ()  ..  ##  ..  () |      ##              //      //  ##      ##  ##
3 | ..  ..      //  // |
4 | ##  ()  //  ()  // |     The computer's picture, any way up (1 of 3 made)
5 | ..  ()  //  ##  ## |      ##  ..      ##  ##          ##      ..
  +--------------------+      ##              ..      ..  ##      ##  ##

Your slide (29 turns left): c1 c2 c4 c5 d3 e3
> review
1. a3 c3 (0-1)
Your slide (29 turns left): c1 c2 c4 c5 d3 e3
You left the game. The score is you 0, computer 1.
