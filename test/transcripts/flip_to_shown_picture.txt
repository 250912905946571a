# A flip to a picture that the tray shows is refused, and back reads its count.
$ tmp/main --seed 8
Two Pictures, One Gap (level normal, seed 8)

Make your picture appear anywhere in the tray, turned any way but not mirrored.
It counts no matter who slid, and you get a new one. The first to make 3 wins,
or whoever is ahead after 30 turns each.

  c2     push that tile, and those in front of it, into the gap
         (but never back against the previous slide)
  flip   turn your picture into its mirror image, once a game
  hint   say how far the pictures are, and the second time, suggest a slide
  try    show where slides would lead, as in try c2 c5
  back   take back your last turn, or several, as in back 3
  review list your turns, and say what you missed
  show   draw the tray again
  help   print these rules
  quit   leave the game

    a   b   c   d   e
  +--------------------+     Your picture, any way up (0 of 3 made)
1 | ()  //  ..  ()  .. |      ##  ##      ..  ##          ..      ##
2 | ##  ()  ..  ()  // |      ..              ##      ##  ##      ##  ..
3 | //  ..  ##  ##  ## |
4 | ##  ..  //  //  // |     The computer's picture, any way up (0 of 3 made)
5 | ..      ()  ##  () |      //  ##      ##  //          ##      ##
  +--------------------+      ##              ##      ##  //      //  ##

Your slide (30 turns left): a5 b1 b2 b3 b4 c5 d5 e5
> flip
You can't flip your picture: the tray already shows its mirror image.
Your slide (30 turns left): a5 b1 b2 b3 b4 c5 d5 e5
> hint
Your picture is 2 slides away, and the computer's is 2.
Type hint again for a slide.
Your slide (30 turns left): a5 b1 b2 b3 b4 c5 d5 e5
> flip
You can't flip your picture: the tray already shows its mirror image.
Your slide (30 turns left): a5 b1 b2 b3 b4 c5 d5 e5
> hint
Try a5. The computer can't make its picture in reply.
If every slide were yours, b3 d3 would make the computer's picture on the way to yours.
Your slide (30 turns left): a5 b1 b2 b3 b4 c5 d5 e5
> a5
You push a5 right.
The computer pushes a2 down.

    a   b   c   d   e
  +--------------------+     Your picture, any way up (0 of 3 made)
1 | ()  //  ..  ()  .. |      ##  ##      ..  ##          ..      ##
2 |     ()  ..  ()  // |      ..              ##      ##  ##      ##  ..
3 | ##  ..  ##  ##  ## |
4 | //  ..  //  //  // |     The computer's picture, any way up (0 of 3 made)
5 | ##  ..  ()  ##  () |      //  ##      ##  //          ##      ##
  +--------------------+      ##              ##      ##  //      //  ##

Your slide (29 turns left): a1 b2 c2 d2 e2
> review
1. a5 a2 (0-0)
Your slide (29 turns left): a1 b2 c2 d2 e2
> back 1 2
That isn't a tile or a command. Name a tile, as in c2, or type help.
Your slide (29 turns left): a1 b2 c2 d2 e2
> back 01
Took back 1 turn.

    a   b   c   d   e
  +--------------------+     Your picture, any way up (0 of 3 made)
1 | ()  //  ..  ()  .. |      ##  ##      ..  ##          ..      ##
2 | ##  ()  ..  ()  // |      ..              ##      ##  ##      ##  ..
3 | //  ..  ##  ##  ## |
4 | ##  ..  //  //  // |     The computer's picture, any way up (0 of 3 made)
5 | ..      ()  ##  () |      //  ##      ##  //          ##      ##
  +--------------------+      ##              ##      ##  //      //  ##

Your slide (30 turns left): a5 b1 b2 b3 b4 c5 d5 e5
> quit
You left the game. The score is you 0, computer 0. Turns taken back: 1.
