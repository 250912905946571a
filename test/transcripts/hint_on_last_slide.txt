# A hint on the last slide promises no slides after it.
$ tmp/main --seed 40102 --level normal --second
Two Pictures, One Gap (level normal, seed 40102)

Make your picture appear anywhere in the tray, turned any way but not mirrored.
It counts no matter who slid, and you get a new one. The first to make 3 wins,
or whoever is ahead after 30 turns each.

  c2     push that tile, and those in front of it, into the gap
         (but never back against the previous slide)
  flip   turn your picture into its mirror image, once a game
  hint   say how far the pictures are, and the second time, suggest a slide
  try    show where slides would lead, as in try c2 c5
  back   take back your last turn, or several, as in back 3
  review list your turns, and say what you missed
  show   draw the tray again
  help   print these rules
  quit   leave the game

The computer pushes b5 up.

    a   b   c   d   e
  +--------------------+     Your picture, any way up (0 of 3 made)
1 | ()  ..  ..  ..  ## |      ..  //      ..  ..          ..      //
2 | //  ()  ()  ()  .. |      ..              //      //  ..      ..  ..
3 | ()  //  ..  //  ## |
4 | ..  //  ##  ##  // |     The computer's picture, any way up (0 of 3 made)
5 | ##      //  ()  ## |      ()  ##      ()  ()          ()      ##
  +--------------------+      ()              ##      ##  ()      ()  ()

Your slide (30 turns left): a5 c5 d5 e5
> c5
You push c5 left.
The computer pushes e5 left.

    a   b   c   d   e
  +--------------------+     Your picture, any way up (0 of 3 made)
1 | ()  ..  ..  ..  ## |      ..  //      ..  ..          ..      //
2 | //  ()  ()  ()  .. |      ..              //      //  ..      ..  ..
3 | ()  //  ..  //  ## |
4 | ..  //  ##  ##  // |     The computer's picture, any way up (0 of 3 made)
5 | ##  //  ()  ##     |      ()  ##      ()  ()          ()      ##
  +--------------------+      ()              ##      ##  ()      ()  ()

Your slide (29 turns left): e1 e2 e3 e4
> e3
You push e3 down.
The computer pushes e1 down.

    a   b   c   d   e
  +--------------------+     Your picture, any way up (0 of 3 made)
1 | ()  ..  ..  ..     |      ..  //      ..  ..          ..      //
2 | //  ()  ()  ()  ## |      ..              //      //  ..      ..  ..
3 | ()  //  ..  //  .. |
4 | ..  //  ##  ##  ## |     The computer's picture, any way up (0 of 3 made)
5 | ##  //  ()  ##  // |      ()  ##      ()  ()          ()      ##
  +--------------------+      ()              ##      ##  ()      ()  ()

Your slide (28 turns left): a1 b1 c1 d1
> b1
You push b1 right.
The computer pushes b5 up.

    a   b   c   d   e
  +--------------------+     Your picture, any way up (0 of 3 made)
1 | ()  ()  ..  ..  .. |      ..  //      ..  ..          ..      //
2 | //  //  ()  ()  ## |      ..              //      //  ..      ..  ..
3 | ()  //  ..  //  .. |
4 | ..  //  ##  ##  ## |     The computer's picture, any way up (0 of 3 made)
5 | ##      ()  ##  // |      ()  ##      ()  ()          ()      ##
  +--------------------+      ()              ##      ##  ()      ()  ()

Your slide (27 turns left): a5 c5 d5 e5
> c5
You push c5 left.
The computer pushes e5 left.

    a   b   c   d   e
  +--------------------+     Your picture, any way up (0 of 3 made)
1 | ()  ()  ..  ..  .. |      ..  //      ..  ..          ..      //
2 | //  //  ()  ()  ## |      ..              //      //  ..      ..  ..
3 | ()  //  ..  //  .. |
4 | ..  //  ##  ##  ## |     The computer's picture, any way up (0 of 3 made)
5 | ##  ()  ##  //     |      ()  ##      ()  ()          ()      ##
  +--------------------+      ()              ##      ##  ()      ()  ()

Your slide (26 turns left): e1 e2 e3 e4
> e3
You push e3 down.
The computer pushes a3 right.

    a   b   c   d   e
  +--------------------+     Your picture, any way up (0 of 3 made)
1 | ()  ()  ..  ..  .. |      ..  //      ..  ..          ..      //
2 | //  //  ()  ()  ## |      ..              //      //  ..      ..  ..
3 |     ()  //  ..  // |
4 | ..  //  ##  ##  .. |     The computer's picture, any way up (0 of 3 made)
5 | ##  ()  ##  //  ## |      ()  ##      ()  ()          ()      ##
  +--------------------+      ()              ##      ##  ()      ()  ()

Your slide (25 turns left): a1 a2 a4 a5
> a2
You push a2 down.
The computer pushes a1 down.

    a   b   c   d   e
  +--------------------+     Your picture, any way up (0 of 3 made)
1 |     ()  ..  ..  .. |      ..  //      ..  ..          ..      //
2 | ()  //  ()  ()  ## |      ..              //      //  ..      ..  ..
3 | //  ()  //  ..  // |
4 | ..  //  ##  ##  .. |     The computer's picture, any way up (0 of 3 made)
5 | ##  ()  ##  //  ## |      ()  ##      ()  ()          ()      ##
  +--------------------+      ()              ##      ##  ()      ()  ()

Your slide (24 turns left): b1 c1 d1 e1
> e1
You push e1 left.
The computer pushes e3 up.

    a   b   c   d   e
  +--------------------+     Your picture, any way up (0 of 3 made)
1 | ()  ..  ..  ..  ## |      ..  //      ..  ..          ..      //
2 | ()  //  ()  ()  // |      ..              //      //  ..      ..  ..
3 | //  ()  //  ..     |
4 | ..  //  ##  ##  .. |     The computer's picture, any way up (0 of 3 made)
5 | ##  ()  ##  //  ## |      ()  ##      ()  ()          ()      ##
  +--------------------+      ()              ##      ##  ()      ()  ()

Your slide (23 turns left): a3 b3 c3 d3 e4 e5
> b3
You push b3 right.
The computer pushes b1 down.

    a   b   c   d   e
  +--------------------+     Your picture, any way up (0 of 3 made)
1 | ()      ..  ..  ## |      ..  //      ..  ..          ..      //
2 | ()  ..  ()  ()  // |      ..              //      //  ..      ..  ..
3 | //  //  ()  //  .. |
4 | ..  //  ##  ##  .. |     The computer's picture, any way up (0 of 3 made)
5 | ##  ()  ##  //  ## |      ()  ##      ()  ()          ()      ##
  +--------------------+      ()              ##      ##  ()      ()  ()

Your slide (22 turns left): a1 c1 d1 e1
> e1
You push e1 left.
The computer pushes e3 up.

    a   b   c   d   e
  +--------------------+     Your picture, any way up (0 of 3 made)
1 | ()  ..  ..  ##  // |      ..  //      ..  ..          ..      //
2 | ()  ..  ()  ()  .. |      ..              //      //  ..      ..  ..
3 | //  //  ()  //     |
4 | ..  //  ##  ##  .. |     The computer's picture, any way up (0 of 3 made)
5 | ##  ()  ##  //  ## |      ()  ##      ()  ()          ()      ##
  +--------------------+      ()              ##      ##  ()      ()  ()

Your slide (21 turns left): a3 b3 c3 d3 e4 e5
> e4
You push e4 up.

    a   b   c   d   e
  +--------------------+
1 | ()  ..  ..  ##  // |
2 | ()  ..  ()  () [..]|
3 | //  //  () [//][..]|
4 | ..  //  ##  ##     |
5 | ##  ()  ##  //  ## |
  +--------------------+

Your picture is made!
The computer pushes c4 right.

    a   b   c   d   e
  +--------------------+     Your picture, any way up (1 of 3 made)
1 | ()  ..  ..  ##  // |      ..  ()      ##  ..          ##      ()
2 | ()  ..  ()  ()  .. |      ##              ()      ()  ..      ..  ##
3 | //  //  ()  //  .. |
4 | ..  //      ##  ## |     The computer's picture, any way up (0 of 3 made)
5 | ##  ()  ##  //  ## |      ()  ##      ()  ()          ()      ##
  +--------------------+      ()              ##      ##  ()      ()  ()

Your slide (20 turns left): a4 b4 c1 c2 c3 c5
> b4
You push b4 right.
The computer pushes b1 down.

    a   b   c   d   e
  +--------------------+     Your picture, any way up (1 of 3 made)
1 | ()      ..  ##  // |      ..  ()      ##  ..          ##      ()
2 | ()  ..  ()  ()  .. |      ##              ()      ()  ..      ..  ##
3 | //  ..  ()  //  .. |
4 | ..  //  //  ##  ## |     The computer's picture, any way up (0 of 3 made)
5 | ##  ()  ##  //  ## |      ()  ##      ()  ()          ()      ##
  +--------------------+      ()              ##      ##  ()      ()  ()

Your slide (19 turns left): a1 c1 d1 e1
> a1
You push a1 right.
The computer pushes a5 up.

    a   b   c   d   e
  +--------------------+     Your picture, any way up (1 of 3 made)
1 | ()  ()  ..  ##  // |      ..  ()      ##  ..          ##      ()
2 | //  ..  ()  ()  .. |      ##              ()      ()  ..      ..  ##
3 | ..  ..  ()  //  .. |
4 | ##  //  //  ##  ## |     The computer's picture, any way up (0 of 3 made)
5 |     ()  ##  //  ## |      ()  ##      ()  ()          ()      ##
  +--------------------+      ()              ##      ##  ()      ()  ()

Your slide (18 turns left): b5 c5 d5 e5
> c5
You push c5 left.
The computer pushes d5 left.

    a   b   c   d   e
  +--------------------+     Your picture, any way up (1 of 3 made)
1 | ()  ()  ..  ##  // |      ..  ()      ##  ..          ##      ()
2 | //  ..  ()  ()  .. |      ##              ()      ()  ..      ..  ##
3 | ..  ..  ()  //  .. |
4 | ##  //  //  ##  ## |     The computer's picture, any way up (0 of 3 made)
5 | ()  ##  //      ## |      ()  ##      ()  ()          ()      ##
  +--------------------+      ()              ##      ##  ()      ()  ()

Your slide (17 turns left): d1 d2 d3 d4 e5
> e5
You push e5 left.
The computer pushes e3 down.

    a   b   c   d   e
  +--------------------+     Your picture, any way up (1 of 3 made)
1 | ()  ()  ..  ##  // |      ..  ()      ##  ..          ##      ()
2 | //  ..  ()  ()  .. |      ##              ()      ()  ..      ..  ##
3 | ..  ..  ()  //     |
4 | ##  //  //  ##  .. |     The computer's picture, any way up (0 of 3 made)
5 | ()  ##  //  ##  ## |      ()  ##      ()  ()          ()      ##
  +--------------------+      ()              ##      ##  ()      ()  ()

Your slide (16 turns left): a3 b3 c3 d3 e1 e2
> e1
You push e1 down.
The computer pushes b1 right.

    a   b   c   d   e
  +--------------------+     Your picture, any way up (1 of 3 made)
1 | ()      ()  ..  ## |      ..  ()      ##  ..          ##      ()
2 | //  ..  ()  ()  // |      ##              ()      ()  ..      ..  ##
3 | ..  ..  ()  //  .. |
4 | ##  //  //  ##  .. |     The computer's picture, any way up (0 of 3 made)
5 | ()  ##  //  ##  ## |      ()  ##      ()  ()          ()      ##
  +--------------------+      ()              ##      ##  ()      ()  ()

Your slide (15 turns left): a1 b2 b3 b4 b5
> b4
You push b4 up.
The computer pushes e4 left.

    a   b   c   d   e
  +--------------------+     Your picture, any way up (1 of 3 made)
1 | ()  ..  ()  ..  ## |      ..  ()      ##  ..          ##      ()
2 | //  ..  ()  ()  // |      ##              ()      ()  ..      ..  ##
3 | ..  //  ()  //  .. |
4 | ##  //  ##  ..     |     The computer's picture, any way up (0 of 3 made)
5 | ()  ##  //  ##  ## |      ()  ##      ()  ()          ()      ##
  +--------------------+      ()              ##      ##  ()      ()  ()

Your slide (14 turns left): e1 e2 e3 e5
> e2
You push e2 down.
The computer pushes e1 down.

    a   b   c   d   e
  +--------------------+     Your picture, any way up (1 of 3 made)
1 | ()  ..  ()  ..     |      ..  ()      ##  ..          ##      ()
2 | //  ..  ()  ()  ## |      ##              ()      ()  ..      ..  ##
3 | ..  //  ()  //  // |
4 | ##  //  ##  ..  .. |     The computer's picture, any way up (0 of 3 made)
5 | ()  ##  //  ##  ## |      ()  ##      ()  ()          ()      ##
  +--------------------+      ()              ##      ##  ()      ()  ()

Your slide (13 turns left): a1 b1 c1 d1
> a1
You push a1 right.
The computer pushes a3 up.

    a   b   c   d   e
  +--------------------+     Your picture, any way up (1 of 3 made)
1 | //  ()  ..  ()  .. |      ..  ()      ##  ..          ##      ()
2 | ..  ..  ()  ()  ## |      ##              ()      ()  ..      ..  ##
3 |     //  ()  //  // |
4 | ##  //  ##  ..  .. |     The computer's picture, any way up (0 of 3 made)
5 | ()  ##  //  ##  ## |      ()  ##      ()  ()          ()      ##
  +--------------------+      ()              ##      ##  ()      ()  ()

Your slide (12 turns left): a4 a5 b3 c3 d3 e3
> e3
You push e3 left.
The computer pushes e2 down.

    a   b   c   d   e
  +--------------------+     Your picture, any way up (1 of 3 made)
1 | //  ()  ..  ()  .. |      ..  ()      ##  ..          ##      ()
2 | ..  ..  ()  ()     |      ##              ()      ()  ..      ..  ##
3 | //  ()  //  //  ## |
4 | ##  //  ##  ..  .. |     The computer's picture, any way up (0 of 3 made)
5 | ()  ##  //  ##  ## |      ()  ##      ()  ()          ()      ##
  +--------------------+      ()              ##      ##  ()      ()  ()

Your slide (11 turns left): a2 b2 c2 d2 e1
> b2
You push b2 right.

    a   b   c   d   e
  +--------------------+
1 | //  ()  ..  ()  .. |
2 | ..      .. [()][()]|
3 | //  ()  //  // [##]|
4 | ##  //  ##  ..  .. |
5 | ()  ##  //  ##  ## |
  +--------------------+

The computer's picture is made!
The computer pushes b4 up.

    a   b   c   d   e
  +--------------------+     Your picture, any way up (1 of 3 made)
1 | //  ()  ..  ()  .. |      ..  ()      ##  ..          ##      ()
2 | ..  ()  ..  ()  () |      ##              ()      ()  ..      ..  ##
3 | //  //  //  //  ## |
4 | ##      ##  ..  .. |     The computer's picture, any way up (1 of 3 made)
5 | ()  ##  //  ##  ## |      //  ..      ##  //          ##      ..
  +--------------------+      ##              ..      ..  //      //  ##

Your slide (10 turns left): a4 b5 c4 d4 e4
> b5
You push b5 up.
The computer pushes a5 right.

    a   b   c   d   e
  +--------------------+     Your picture, any way up (1 of 3 made)
1 | //  ()  ..  ()  .. |      ..  ()      ##  ..          ##      ()
2 | ..  ()  ..  ()  () |      ##              ()      ()  ..      ..  ##
3 | //  //  //  //  ## |
4 | ##  ##  ##  ..  .. |     The computer's picture, any way up (1 of 3 made)
5 |     ()  //  ##  ## |      //  ..      ##  //          ##      ..
  +--------------------+      ##              ..      ..  //      //  ##

Your slide (9 turns left): a1 a2 a3 a4
> a3
You push a3 down.
The computer pushes a2 down.

    a   b   c   d   e
  +--------------------+
1 | //  ()  ..  ()  .. |
2 |     ()  ..  ()  () |
3 |[..] //  //  //  ## |
4 |[//][##] ##  ..  .. |
5 | ##  ()  //  ##  ## |
  +--------------------+

The computer's picture is made!

    a   b   c   d   e
  +--------------------+     Your picture, any way up (1 of 3 made)
1 | //  ()  ..  ()  .. |      ..  ()      ##  ..          ##      ()
2 |     ()  ..  ()  () |      ##              ()      ()  ..      ..  ##
3 | ..  //  //  //  ## |
4 | //  ##  ##  ..  .. |     The computer's picture, any way up (2 of 3 made)
5 | ##  ()  //  ##  ## |      ..  ##      ()  ..          ()      ##
  +--------------------+      ()              ##      ##  ..      ..  ()

Your slide (8 turns left): a1 b2 c2 d2 e2
> a1
You push a1 down.
The computer pushes e1 left.

    a   b   c   d   e
  +--------------------+     Your picture, any way up (1 of 3 made)
1 | ()  ..  ()  ..     |      ..  ()      ##  ..          ##      ()
2 | //  ()  ..  ()  () |      ##              ()      ()  ..      ..  ##
3 | ..  //  //  //  ## |
4 | //  ##  ##  ..  .. |     The computer's picture, any way up (2 of 3 made)
5 | ##  ()  //  ##  ## |      ..  ##      ()  ..          ()      ##
  +--------------------+      ()              ##      ##  ..      ..  ()

Your slide (7 turns left): e2 e3 e4 e5
> e3
You push e3 up.
The computer pushes e5 up.

    a   b   c   d   e
  +--------------------+     Your picture, any way up (1 of 3 made)
1 | ()  ..  ()  ..  () |      ..  ()      ##  ..          ##      ()
2 | //  ()  ..  ()  ## |      ##              ()      ()  ..      ..  ##
3 | ..  //  //  //  .. |
4 | //  ##  ##  ..  ## |     The computer's picture, any way up (2 of 3 made)
5 | ##  ()  //  ##     |      ..  ##      ()  ..          ()      ##
  +--------------------+      ()              ##      ##  ..      ..  ()

Your slide (6 turns left): a5 b5 c5 d5
> a5
You push a5 right.
The computer pushes a1 down.

    a   b   c   d   e
  +--------------------+     Your picture, any way up (1 of 3 made)
1 |     ..  ()  ..  () |      ..  ()      ##  ..          ##      ()
2 | ()  ()  ..  ()  ## |      ##              ()      ()  ..      ..  ##
3 | //  //  //  //  .. |
4 | ..  ##  ##  ..  ## |     The computer's picture, any way up (2 of 3 made)
5 | //  ##  ()  //  ## |      ..  ##      ()  ..          ()      ##
  +--------------------+      ()              ##      ##  ..      ..  ()

Your slide (5 turns left): b1 c1 d1 e1
> b1
You push b1 left.
The computer pushes b5 up.

    a   b   c   d   e
  +--------------------+     Your picture, any way up (1 of 3 made)
1 | ..  ()  ()  ..  () |      ..  ()      ##  ..          ##      ()
2 | ()  //  ..  ()  ## |      ##              ()      ()  ..      ..  ##
3 | //  ##  //  //  .. |
4 | ..  ##  ##  ..  ## |     The computer's picture, any way up (2 of 3 made)
5 | //      ()  //  ## |      ..  ##      ()  ..          ()      ##
  +--------------------+      ()              ##      ##  ..      ..  ()

Your slide (4 turns left): a5 c5 d5 e5
> e5
You push e5 left.
The computer pushes e4 down.

    a   b   c   d   e
  +--------------------+     Your picture, any way up (1 of 3 made)
1 | ..  ()  ()  ..  () |      ..  ()      ##  ..          ##      ()
2 | ()  //  ..  ()  ## |      ##              ()      ()  ..      ..  ##
3 | //  ##  //  //  .. |
4 | ..  ##  ##  ..     |     The computer's picture, any way up (2 of 3 made)
5 | //  ()  //  ##  ## |      ..  ##      ()  ..          ()      ##
  +--------------------+      ()              ##      ##  ..      ..  ()

Your slide (3 turns left): a4 b4 c4 d4 e1 e2 e3
> e1
You push e1 down.
The computer pushes c1 right.

    a   b   c   d   e
  +--------------------+     Your picture, any way up (1 of 3 made)
1 | ..  ()      ()  .. |      ..  ()      ##  ..          ##      ()
2 | ()  //  ..  ()  () |      ##              ()      ()  ..      ..  ##
3 | //  ##  //  //  ## |
4 | ..  ##  ##  ..  .. |     The computer's picture, any way up (2 of 3 made)
5 | //  ()  //  ##  ## |      ..  ##      ()  ..          ()      ##
  +--------------------+      ()              ##      ##  ..      ..  ()

Your slide (2 turns left): a1 b1 c2 c3 c4 c5
> a1
You push a1 right.
The computer pushes a4 up.

    a   b   c   d   e
  +--------------------+     Your picture, any way up (1 of 3 made)
1 | ()  ..  ()  ()  .. |      ..  ()      ##  ..          ##      ()
2 | //  //  ..  ()  () |      ##              ()      ()  ..      ..  ##
3 | ..  ##  //  //  ## |
4 |     ##  ##  ..  .. |     The computer's picture, any way up (2 of 3 made)
5 | //  ()  //  ##  ## |      ..  ##      ()  ..          ()      ##
  +--------------------+      ()              ##      ##  ..      ..  ()

Your slide (1 turn left): a5 b4 c4 d4 e4
> hint
Your picture is 3 slides away, and the computer's is 2.
Type hint again for a slide.
Your slide (1 turn left): a5 b4 c4 d4 e4
> hint
Try e4. It's the last slide, and makes no picture.
Too few slides are left to make your picture.
Your slide (1 turn left): a5 b4 c4 d4 e4
> e4
You push e4 left.
That was the last slide.
The computer wins. The score is you 1, computer 2.
The game is over. Type review, back or quit.
> review
1. c5 e5 (0-0)
2. e3 e1 (0-0)
3. b1 b5 (0-0)
4. c5 e5 (0-0)
5. e3 a3 (0-0)
6. a2 a1 (0-0)
7. e1 e3 (0-0)
8. b3 b1 (0-0)
9. e1 e3 (0-0)
10. e4 c4 (1-0)
11. b4 b1 (1-0)
12. a1 a5 (1-0)
13. c5 d5 (1-0)
14. e5 e3 (1-0)
15. e1 b1 (1-0)
16. b4 e4 (1-0)
17. e2 e1 (1-0)
18. a1 a3 (1-0)
19. e3 e2 (1-0)
20. b2 b4 (1-1) Gave away a point. Better: e1
21. b5 a5 (1-1)
22. a3 a2 (1-2)
23. a1 e1 (1-2)
24. e3 e5 (1-2)
25. a5 a1 (1-2)
26. b1 b5 (1-2)
27. e5 e4 (1-2)
28. e1 c1 (1-2)
29. a1 a4 (1-2)
30. e4 (1-2)
The game is over. Type review, back or quit.
