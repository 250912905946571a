# Slides are tried, and the game stays as it was.
$ tmp/main --seed 1
Two Pictures, One Gap (level normal, seed 1)

Make your picture appear anywhere in the tray, turned any way but not mirrored.
It counts no matter who slid, and you get a new one. The first to make 3 wins,
or whoever is ahead after 30 turns each.

  c2     push that tile, and those in front of it, into the gap
         (but never back against the previous slide)
  flip   turn your picture into its mirror image, once a game
  hint   say how far the pictures are, and the second time, suggest a slide
  try    show where slides would lead, as in try c2 c5
  back   take back your last turn, or several, as in back 3
  review list your turns, and say what you missed
  show   draw the tray again
  help   print these rules
  quit   leave the game

    a   b   c   d   e
  +--------------------+     Your picture, any way up (0 of 3 made)
1 | ##  ##      //  ## |      ##  ()      ()  ##          ()      ()
2 | ()  //  //  //  () |      ()              ()      ()  ##      ##  ()
3 | ..  ..  ..  ()  // |
4 | ##  ()  ()  ..  () |     The computer's picture, any way up (0 of 3 made)
5 | ##  ##  ..  ..  // |      ()  ##      ()  ()          ()      ##
  +--------------------+      ()              ##      ##  ()      ()  ()

Your slide (30 turns left): a1 b1 c2 c3 c4 c5 d1 e1
> try b1
You would push b1 right.

    a   b   c   d   e
  +--------------------+
1 | ##      ##  //  ## |
2 | ()  //  //  //  () |
3 | ..  ..  ..  ()  // |
4 | ##  ()  ()  ..  () |
5 | ##  ##  ..  ..  // |
  +--------------------+

Next slides: a1 b2 b3 b4 b5
Your slide (30 turns left): a1 b1 c2 c3 c4 c5 d1 e1
> TRY  b1 b5 a5 zz
You would push b1 right.
The computer would push b5 up.

    a   b   c   d   e
  +--------------------+
1 | ##  //  ##  //  ## |
2 | ()  ..  //  //  () |
3 | .. [()] ..  ()  // |
4 | ## [##][()] ..  () |
5 | ##      ..  ..  // |
  +--------------------+

Your picture would be made.
Your slide (30 turns left): a1 b1 c2 c3 c4 c5 d1 e1
> try c3 c1
You can't push c1: that would go back against the previous slide.
Your slide (30 turns left): a1 b1 c2 c3 c4 c5 d1 e1
> try c3 c3
You can't push c3: that's the gap.
Your slide (30 turns left): a1 b1 c2 c3 c4 c5 d1 e1
> try c3 f9
That isn't a tile or a command. Name a tile, as in c2, or type help.
Your slide (30 turns left): a1 b1 c2 c3 c4 c5 d1 e1
> try
That isn't a tile or a command. Name a tile, as in c2, or type help.
Your slide (30 turns left): a1 b1 c2 c3 c4 c5 d1 e1
> hint
Your picture is 2 slides away, and the computer's is 2.
Type hint again for a slide.
Your slide (30 turns left): a1 b1 c2 c3 c4 c5 d1 e1
> try c2 a2
You would push c2 up.
The computer would push a2 right.

    a   b   c   d   e
  +--------------------+
1 | ##  ##  //  //  ## |
2 |     ()  //  //  () |
3 | ..  ..  ..  ()  // |
4 | ##  ()  ()  ..  () |
5 | ##  ##  ..  ..  // |
  +--------------------+

Next slides: a1 a3 a4 a5
Your slide (30 turns left): a1 b1 c2 c3 c4 c5 d1 e1
> review
No turns yet.
Your slide (30 turns left): a1 b1 c2 c3 c4 c5 d1 e1
> back
You can't go back that far.
Your slide (30 turns left): a1 b1 c2 c3 c4 c5 d1 e1
> hint
Try b1. The computer can't make its picture in reply.
If every slide were yours, b1 b5 would make your picture.
Your slide (30 turns left): a1 b1 c2 c3 c4 c5 d1 e1
> help

Make your picture appear anywhere in the tray, turned any way but not mirrored.
It counts no matter who slid, and you get a new one. The first to make 3 wins,
or whoever is ahead after 30 turns each.

  c2     push that tile, and those in front of it, into the gap
         (but never back against the previous slide)
  flip   turn your picture into its mirror image, once a game
  hint   say how far the pictures are, and the second time, suggest a slide
  try    show where slides would lead, as in try c2 c5
  back   take back your last turn, or several, as in back 3
  review list your turns, and say what you missed
  show   draw the tray again
  help   print these rules
  quit   leave the game

Your slide (30 turns left): a1 b1 c2 c3 c4 c5 d1 e1
You left the game. The score is you 0, computer 0.
