# The last slide is tried, reviewed and taken back.
$ tmp/main --seed 21 --level easy --second
Two Pictures, One Gap (level easy, seed 21)

Make your picture appear anywhere in the tray, turned any way but not mirrored.
It counts no matter who slid, and you get a new one. The first to make 3 wins,
or whoever is ahead after 30 turns each.

  c2     push that tile, and those in front of it, into the gap
         (but never back against the previous slide)
  flip   turn your picture into its mirror image, once a game
  hint   say how far the pictures are, and the second time, suggest a slide
  try    show where slides would lead, as in try c2 c5
  back   take back your last turn, or several, as in back 3
  review list your turns, and say what you missed
  show   draw the tray again
  help   print these rules
  quit   leave the game

The computer pushes d5 left.

    a   b   c   d   e
  +--------------------+     Your picture, any way up (0 of 3 made)
1 | ##  //  ##  ##  ## |      ##  ##      ##  ##          ##      ##
2 | ##  ()  ..  ()  .. |      ##              ##      ##  ##      ##  ##
3 | ..  //  ..  //  () |
4 | //  //  ##  ()  // |     The computer's picture, any way up (0 of 3 made)
5 | ..  ..  ()      () |      ##  ..      ..  ##          ..      ..
  +--------------------+      ..              ..      ..  ##      ##  ..

Your slide (30 turns left): d1 d2 d3 d4 e5
> d4
You push d4 down.
The computer pushes b4 right.

    a   b   c   d   e
  +--------------------+     Your picture, any way up (0 of 3 made)
1 | ##  //  ##  ##  ## |      ##  ##      ##  ##          ##      ##
2 | ##  ()  ..  ()  .. |      ##              ##      ##  ##      ##  ##
3 | ..  //  ..  //  () |
4 | //      //  ##  // |     The computer's picture, any way up (0 of 3 made)
5 | ..  ..  ()  ()  () |      ##  ..      ..  ##          ..      ..
  +--------------------+      ..              ..      ..  ##      ##  ..

Your slide (29 turns left): a4 b1 b2 b3 b5
> b3
You push b3 down.
The computer pushes c3 left.

    a   b   c   d   e
  +--------------------+     Your picture, any way up (0 of 3 made)
1 | ##  //  ##  ##  ## |      ##  ##      ##  ##          ##      ##
2 | ##  ()  ..  ()  .. |      ##              ##      ##  ##      ##  ##
3 | ..  ..      //  () |
4 | //  //  //  ##  // |     The computer's picture, any way up (0 of 3 made)
5 | ..  ..  ()  ()  () |      ##  ..      ..  ##          ..      ..
  +--------------------+      ..              ..      ..  ##      ##  ..

Your slide (28 turns left): c1 c2 c4 c5 d3 e3
> c2
You push c2 down.
The computer pushes d2 left.

    a   b   c   d   e
  +--------------------+     Your picture, any way up (0 of 3 made)
1 | ##  //  ##  ##  ## |      ##  ##      ##  ##          ##      ##
2 | ##  ()  ()      .. |      ##              ##      ##  ##      ##  ##
3 | ..  ..  ..  //  () |
4 | //  //  //  ##  // |     The computer's picture, any way up (0 of 3 made)
5 | ..  ..  ()  ()  () |      ##  ..      ..  ##          ..      ..
  +--------------------+      ..              ..      ..  ##      ##  ..

Your slide (27 turns left): d1 d3 d4 d5 e2
> d5
You push d5 up.
The computer pushes c5 right.

    a   b   c   d   e
  +--------------------+     Your picture, any way up (0 of 3 made)
1 | ##  //  ##  ##  ## |      ##  ##      ##  ##          ##      ##
2 | ##  ()  ()  //  .. |      ##              ##      ##  ##      ##  ##
3 | ..  ..  ..  ##  () |
4 | //  //  //  ()  // |     The computer's picture, any way up (0 of 3 made)
5 | ..  ..      ()  () |      ##  ..      ..  ##          ..      ..
  +--------------------+      ..              ..      ..  ##      ##  ..

Your slide (26 turns left): a5 b5 c1 c2 c3 c4
> c2
You push c2 down.
The computer pushes b2 right.

    a   b   c   d   e
  +--------------------+     Your picture, any way up (0 of 3 made)
1 | ##  //  ##  ##  ## |      ##  ##      ##  ##          ##      ##
2 | ##      ()  //  .. |      ##              ##      ##  ##      ##  ##
3 | ..  ..  ()  ##  () |
4 | //  //  ..  ()  // |     The computer's picture, any way up (0 of 3 made)
5 | ..  ..  //  ()  () |      ##  ..      ..  ##          ..      ..
  +--------------------+      ..              ..      ..  ##      ##  ..

Your slide (25 turns left): a2 b1 b3 b4 b5
> b1
You push b1 down.
The computer pushes a1 right.

    a   b   c   d   e
  +--------------------+     Your picture, any way up (0 of 3 made)
1 |     ##  ##  ##  ## |      ##  ##      ##  ##          ##      ##
2 | ##  //  ()  //  .. |      ##              ##      ##  ##      ##  ##
3 | ..  ..  ()  ##  () |
4 | //  //  ..  ()  // |     The computer's picture, any way up (0 of 3 made)
5 | ..  ..  //  ()  () |      ##  ..      ..  ##          ..      ..
  +--------------------+      ..              ..      ..  ##      ##  ..

Your slide (24 turns left): a2 a3 a4 a5
> a5
You push a5 up.
The computer pushes e5 left.

    a   b   c   d   e
  +--------------------+     Your picture, any way up (0 of 3 made)
1 | ##  ##  ##  ##  ## |      ##  ##      ##  ##          ##      ##
2 | ..  //  ()  //  .. |      ##              ##      ##  ##      ##  ##
3 | //  ..  ()  ##  () |
4 | ..  //  ..  ()  // |     The computer's picture, any way up (0 of 3 made)
5 | ..  //  ()  ()     |      ##  ..      ..  ##          ..      ..
  +--------------------+      ..              ..      ..  ##      ##  ..

Your slide (23 turns left): e1 e2 e3 e4
> e2
You push e2 down.
The computer pushes b2 right.

    a   b   c   d   e
  +--------------------+     Your picture, any way up (0 of 3 made)
1 | ##  ##  ##  ##  ## |      ##  ##      ##  ##          ##      ##
2 | ..      //  ()  // |      ##              ##      ##  ##      ##  ##
3 | //  ..  ()  ##  .. |
4 | ..  //  ..  ()  () |     The computer's picture, any way up (0 of 3 made)
5 | ..  //  ()  ()  // |      ##  ..      ..  ##          ..      ..
  +--------------------+      ..              ..      ..  ##      ##  ..

Your slide (22 turns left): a2 b1 b3 b4 b5
> a2
You push a2 right.
The computer pushes a3 up.

    a   b   c   d   e
  +--------------------+     Your picture, any way up (0 of 3 made)
1 | ##  ##  ##  ##  ## |      ##  ##      ##  ##          ##      ##
2 | //  ..  //  ()  // |      ##              ##      ##  ##      ##  ##
3 |     ..  ()  ##  .. |
4 | ..  //  ..  ()  () |     The computer's picture, any way up (0 of 3 made)
5 | ..  //  ()  ()  // |      ##  ..      ..  ##          ..      ..
  +--------------------+      ..              ..      ..  ##      ##  ..

Your slide (21 turns left): a4 a5 b3 c3 d3 e3
> a5
You push a5 up.
The computer pushes d5 left.

    a   b   c   d   e
  +--------------------+     Your picture, any way up (0 of 3 made)
1 | ##  ##  ##  ##  ## |      ##  ##      ##  ##          ##      ##
2 | //  ..  //  ()  // |      ##              ##      ##  ##      ##  ##
3 | ..  ..  ()  ##  .. |
4 | ..  //  ..  ()  () |     The computer's picture, any way up (0 of 3 made)
5 | //  ()  ()      // |      ##  ..      ..  ##          ..      ..
  +--------------------+      ..              ..      ..  ##      ##  ..

Your slide (20 turns left): d1 d2 d3 d4 e5
> e5
You push e5 left.
The computer pushes e3 down.

    a   b   c   d   e
  +--------------------+     Your picture, any way up (0 of 3 made)
1 | ##  ##  ##  ##  ## |      ##  ##      ##  ##          ##      ##
2 | //  ..  //  ()  // |      ##              ##      ##  ##      ##  ##
3 | ..  ..  ()  ##     |
4 | ..  //  ..  ()  .. |     The computer's picture, any way up (0 of 3 made)
5 | //  ()  ()  //  () |      ##  ..      ..  ##          ..      ..
  +--------------------+      ..              ..      ..  ##      ##  ..

Your slide (19 turns left): a3 b3 c3 d3 e1 e2
> e1
You push e1 down.
The computer pushes d1 right.

    a   b   c   d   e
  +--------------------+     Your picture, any way up (0 of 3 made)
1 | ##  ##  ##      ## |      ##  ##      ##  ##          ##      ##
2 | //  ..  //  ()  ## |      ##              ##      ##  ##      ##  ##
3 | ..  ..  ()  ##  // |
4 | ..  //  ..  ()  .. |     The computer's picture, any way up (0 of 3 made)
5 | //  ()  ()  //  () |      ##  ..      ..  ##          ..      ..
  +--------------------+      ..              ..      ..  ##      ##  ..

Your slide (18 turns left): a1 b1 c1 d2 d3 d4 d5
> d3
You push d3 up.

    a   b   c   d   e
  +--------------------+
1 | ##  ##  ##  () [##]|
2 | //  ..  // [##][##]|
3 | ..  ..  ()      // |
4 | ..  //  ..  ()  .. |
5 | //  ()  ()  //  () |
  +--------------------+

Your picture is made!
The computer pushes d4 up.

    a   b   c   d   e
  +--------------------+     Your picture, any way up (1 of 3 made)
1 | ##  ##  ##  ()  ## |      ##  ..      //  ##          //      ..
2 | //  ..  //  ##  ## |      //              ..      ..  ##      ##  //
3 | ..  ..  ()  ()  // |
4 | ..  //  ..      .. |     The computer's picture, any way up (0 of 3 made)
5 | //  ()  ()  //  () |      ##  ..      ..  ##          ..      ..
  +--------------------+      ..              ..      ..  ##      ##  ..

Your slide (17 turns left): a4 b4 c4 d5 e4
> a4
You push a4 right.
The computer pushes a5 up.

    a   b   c   d   e
  +--------------------+     Your picture, any way up (1 of 3 made)
1 | ##  ##  ##  ()  ## |      ##  ..      //  ##          //      ..
2 | //  ..  //  ##  ## |      //              ..      ..  ##      ##  //
3 | ..  ..  ()  ()  // |
4 | //  ..  //  ..  .. |     The computer's picture, any way up (0 of 3 made)
5 |     ()  ()  //  () |      ##  ..      ..  ##          ..      ..
  +--------------------+      ..              ..      ..  ##      ##  ..

Your slide (16 turns left): b5 c5 d5 e5
> b5
You push b5 left.
The computer pushes c5 left.

    a   b   c   d   e
  +--------------------+     Your picture, any way up (1 of 3 made)
1 | ##  ##  ##  ()  ## |      ##  ..      //  ##          //      ..
2 | //  ..  //  ##  ## |      //              ..      ..  ##      ##  //
3 | ..  ..  ()  ()  // |
4 | //  ..  //  ..  .. |     The computer's picture, any way up (0 of 3 made)
5 | ()  ()      //  () |      ##  ..      ..  ##          ..      ..
  +--------------------+      ..              ..      ..  ##      ##  ..

Your slide (15 turns left): c1 c2 c3 c4 d5 e5
> e5
You push e5 left.
The computer pushes e4 down.

    a   b   c   d   e
  +--------------------+     Your picture, any way up (1 of 3 made)
1 | ##  ##  ##  ()  ## |      ##  ..      //  ##          //      ..
2 | //  ..  //  ##  ## |      //              ..      ..  ##      ##  //
3 | ..  ..  ()  ()  // |
4 | //  ..  //  ..     |     The computer's picture, any way up (0 of 3 made)
5 | ()  ()  //  ()  .. |      ##  ..      ..  ##          ..      ..
  +--------------------+      ..              ..      ..  ##      ##  ..

Your slide (14 turns left): a4 b4 c4 d4 e1 e2 e3
> e1
You push e1 down.
The computer pushes c1 right.

    a   b   c   d   e
  +--------------------+     Your picture, any way up (1 of 3 made)
1 | ##  ##      ##  () |      ##  ..      //  ##          //      ..
2 | //  ..  //  ##  ## |      //              ..      ..  ##      ##  //
3 | ..  ..  ()  ()  ## |
4 | //  ..  //  ..  // |     The computer's picture, any way up (0 of 3 made)
5 | ()  ()  //  ()  .. |      ##  ..      ..  ##          ..      ..
  +--------------------+      ..              ..      ..  ##      ##  ..

Your slide (13 turns left): a1 b1 c2 c3 c4 c5
> c3
You push c3 up.
The computer pushes c5 up.

    a   b   c   d   e
  +--------------------+     Your picture, any way up (1 of 3 made)
1 | ##  ##  //  ##  () |      ##  ..      //  ##          //      ..
2 | //  ..  ()  ##  ## |      //              ..      ..  ##      ##  //
3 | ..  ..  //  ()  ## |
4 | //  ..  //  ..  // |     The computer's picture, any way up (0 of 3 made)
5 | ()  ()      ()  .. |      ##  ..      ..  ##          ..      ..
  +--------------------+      ..              ..      ..  ##      ##  ..

Your slide (12 turns left): a5 b5 d5 e5
> d5
You push d5 left.
The computer pushes d3 down.

    a   b   c   d   e
  +--------------------+     Your picture, any way up (1 of 3 made)
1 | ##  ##  //  ##  () |      ##  ..      //  ##          //      ..
2 | //  ..  ()  ##  ## |      //              ..      ..  ##      ##  //
3 | ..  ..  //      ## |
4 | //  ..  //  ()  // |     The computer's picture, any way up (0 of 3 made)
5 | ()  ()  ()  ..  .. |      ##  ..      ..  ##          ..      ..
  +--------------------+      ..              ..      ..  ##      ##  ..

Your slide (11 turns left): a3 b3 c3 d1 d2 e3
> b3
You push b3 right.
The computer pushes b4 up.

    a   b   c   d   e
  +--------------------+     Your picture, any way up (1 of 3 made)
1 | ##  ##  //  ##  () |      ##  ..      //  ##          //      ..
2 | //  ..  ()  ##  ## |      //              ..      ..  ##      ##  //
3 | ..  ..  ..  //  ## |
4 | //      //  ()  // |     The computer's picture, any way up (0 of 3 made)
5 | ()  ()  ()  ..  .. |      ##  ..      ..  ##          ..      ..
  +--------------------+      ..              ..      ..  ##      ##  ..

Your slide (10 turns left): a4 b5 c4 d4 e4
> c4
You push c4 left.
The computer pushes c1 down.

    a   b   c   d   e
  +--------------------+     Your picture, any way up (1 of 3 made)
1 | ##  ##      ##  () |      ##  ..      //  ##          //      ..
2 | //  ..  //  ##  ## |      //              ..      ..  ##      ##  //
3 | ..  ..  ()  //  ## |
4 | //  //  ..  ()  // |     The computer's picture, any way up (0 of 3 made)
5 | ()  ()  ()  ..  .. |      ##  ..      ..  ##          ..      ..
  +--------------------+      ..              ..      ..  ##      ##  ..

Your slide (9 turns left): a1 b1 d1 e1
> e1
You push e1 left.
The computer pushes e3 up.

    a   b   c   d   e
  +--------------------+     Your picture, any way up (1 of 3 made)
1 | ##  ##  ##  ()  ## |      ##  ..      //  ##          //      ..
2 | //  ..  //  ##  ## |      //              ..      ..  ##      ##  //
3 | ..  ..  ()  //     |
4 | //  //  ..  ()  // |     The computer's picture, any way up (0 of 3 made)
5 | ()  ()  ()  ..  .. |      ##  ..      ..  ##          ..      ..
  +--------------------+      ..              ..      ..  ##      ##  ..

Your slide (8 turns left): a3 b3 c3 d3 e4 e5
> a3
You push a3 right.
The computer pushes a4 up.

    a   b   c   d   e
  +--------------------+     Your picture, any way up (1 of 3 made)
1 | ##  ##  ##  ()  ## |      ##  ..      //  ##          //      ..
2 | //  ..  //  ##  ## |      //              ..      ..  ##      ##  //
3 | //  ..  ..  ()  // |
4 |     //  ..  ()  // |     The computer's picture, any way up (0 of 3 made)
5 | ()  ()  ()  ..  .. |      ##  ..      ..  ##          ..      ..
  +--------------------+      ..              ..      ..  ##      ##  ..

Your slide (7 turns left): a5 b4 c4 d4 e4
> c4
You push c4 left.
The computer pushes c2 down.

    a   b   c   d   e
  +--------------------+     Your picture, any way up (1 of 3 made)
1 | ##  ##  ##  ()  ## |      ##  ..      //  ##          //      ..
2 | //  ..      ##  ## |      //              ..      ..  ##      ##  //
3 | //  ..  //  ()  // |
4 | //  ..  ..  ()  // |     The computer's picture, any way up (0 of 3 made)
5 | ()  ()  ()  ..  .. |      ##  ..      ..  ##          ..      ..
  +--------------------+      ..              ..      ..  ##      ##  ..

Your slide (6 turns left): a2 b2 c1 d2 e2
> c1
You push c1 down.
The computer pushes e1 left.

    a   b   c   d   e
  +--------------------+     Your picture, any way up (1 of 3 made)
1 | ##  ##  ()  ##     |      ##  ..      //  ##          //      ..
2 | //  ..  ##  ##  ## |      //              ..      ..  ##      ##  //
3 | //  ..  //  ()  // |
4 | //  ..  ..  ()  // |     The computer's picture, any way up (0 of 3 made)
5 | ()  ()  ()  ..  .. |      ##  ..      ..  ##          ..      ..
  +--------------------+      ..              ..      ..  ##      ##  ..

Your slide (5 turns left): e2 e3 e4 e5
> e5
You push e5 up.
The computer pushes d5 right.

    a   b   c   d   e
  +--------------------+     Your picture, any way up (1 of 3 made)
1 | ##  ##  ()  ##  ## |      ##  ..      //  ##          //      ..
2 | //  ..  ##  ##  // |      //              ..      ..  ##      ##  //
3 | //  ..  //  ()  // |
4 | //  ..  ..  ()  .. |     The computer's picture, any way up (0 of 3 made)
5 | ()  ()  ()      .. |      ##  ..      ..  ##          ..      ..
  +--------------------+      ..              ..      ..  ##      ##  ..

Your slide (4 turns left): a5 b5 c5 d1 d2 d3 d4
> d4
You push d4 down.
The computer pushes c4 right.

    a   b   c   d   e
  +--------------------+     Your picture, any way up (1 of 3 made)
1 | ##  ##  ()  ##  ## |      ##  ..      //  ##          //      ..
2 | //  ..  ##  ##  // |      //              ..      ..  ##      ##  //
3 | //  ..  //  ()  // |
4 | //  ..      ..  .. |     The computer's picture, any way up (0 of 3 made)
5 | ()  ()  ()  ()  .. |      ##  ..      ..  ##          ..      ..
  +--------------------+      ..              ..      ..  ##      ##  ..

Your slide (3 turns left): a4 b4 c1 c2 c3 c5
> c5
You push c5 up.
The computer pushes e5 left.

    a   b   c   d   e
  +--------------------+     Your picture, any way up (1 of 3 made)
1 | ##  ##  ()  ##  ## |      ##  ..      //  ##          //      ..
2 | //  ..  ##  ##  // |      //              ..      ..  ##      ##  //
3 | //  ..  //  ()  // |
4 | //  ..  ()  ..  .. |     The computer's picture, any way up (0 of 3 made)
5 | ()  ()  ()  ..     |      ##  ..      ..  ##          ..      ..
  +--------------------+      ..              ..      ..  ##      ##  ..

Your slide (2 turns left): e1 e2 e3 e4
> e3
You push e3 down.
The computer pushes a3 right.

    a   b   c   d   e
  +--------------------+
1 | ##  ##  ()  ##  ## |
2 | // [..][##] ##  // |
3 |     // [..] //  () |
4 | //  ..  ()  ..  // |
5 | ()  ()  ()  ..  .. |
  +--------------------+

The computer's picture is made!

    a   b   c   d   e
  +--------------------+     Your picture, any way up (1 of 3 made)
1 | ##  ##  ()  ##  ## |      ##  ..      //  ##          //      ..
2 | //  ..  ##  ##  // |      //              ..      ..  ##      ##  //
3 |     //  ..  //  () |
4 | //  ..  ()  ..  // |     The computer's picture, any way up (1 of 3 made)
5 | ()  ()  ()  ..  .. |      ..  ()      ##  ..          ##      ()
  +--------------------+      ##              ()      ()  ..      ..  ##

Your slide (1 turn left): a1 a2 a4 a5
> try a1 a2
You would push a1 down.

    a   b   c   d   e
  +--------------------+
1 |     ##  ()  ##  ## |
2 |[##][..] ##  ##  // |
3 |[//] //  ..  //  () |
4 | //  ..  ()  ..  // |
5 | ()  ()  ()  ..  .. |
  +--------------------+

Your picture would be made.
That would be the last slide.
Your slide (1 turn left): a1 a2 a4 a5
> a5
You push a5 up.
That was the last slide.
It's a draw. The score is you 1, computer 1.
The game is over. Type review, back or quit.
> review
1. d4 b4 (0-0)
2. b3 c3 (0-0)
3. c2 d2 (0-0)
4. d5 c5 (0-0) Walked into a trap. Better: d1 d3 d4 e2
5. c2 b2 (0-0)
6. b1 a1 (0-0)
7. a5 e5 (0-0)
8. e2 b2 (0-0)
9. a2 a3 (0-0)
10. a5 d5 (0-0)
11. e5 e3 (0-0)
12. e1 d1 (0-0)
13. d3 d4 (1-0)
14. a4 a5 (1-0)
15. b5 c5 (1-0)
16. e5 e4 (1-0)
17. e1 c1 (1-0)
18. c3 c5 (1-0)
19. d5 d3 (1-0)
20. b3 b4 (1-0)
21. c4 c1 (1-0)
22. e1 e3 (1-0)
23. a3 a4 (1-0)
24. c4 c2 (1-0)
25. c1 e1 (1-0)
26. e5 d5 (1-0)
27. d4 c4 (1-0)
28. c5 e5 (1-0)
29. e3 a3 (1-1) Missed a block. Better: e1 e2 e4
30. a5 (1-1) Missed a point. Better: a1
The game is over. Type review, back or quit.
> back
Took back 1 turn.

    a   b   c   d   e
  +--------------------+     Your picture, any way up (1 of 3 made)
1 | ##  ##  ()  ##  ## |      ##  ..      //  ##          //      ..
2 | //  ..  ##  ##  // |      //              ..      ..  ##      ##  //
3 |     //  ..  //  () |
4 | //  ..  ()  ..  // |     The computer's picture, any way up (1 of 3 made)
5 | ()  ()  ()  ..  .. |      ..  ()      ##  ..          ##      ()
  +--------------------+      ##              ()      ()  ..      ..  ##

Your slide (1 turn left): a1 a2 a4 a5
> a1
You push a1 down.

    a   b   c   d   e
  +--------------------+
1 |     ##  ()  ##  ## |
2 |[##][..] ##  ##  // |
3 |[//] //  ..  //  () |
4 | //  ..  ()  ..  // |
5 | ()  ()  ()  ..  .. |
  +--------------------+

Your picture is made!
That was the last slide.
You win! The score is you 2, computer 1. Turns taken back: 1.
The game is over. Type review, back or quit.
