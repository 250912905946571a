# Two Pictures, One Gap

A sliding-tile duel against the computer, in the terminal. You share one tray and one gap, and each
of you wants a different three-tile picture to appear in it.

    stet build
    tmp/main --seed 1

After the rules, that prints the tray. Here the player asks for two hints.

```text
    a   b   c   d   e
  +--------------------+     Your picture, any way up (0 of 3 made)
1 | ##  ##      //  ## |      ##  ()      ()  ##          ()      ()
2 | ()  //  //  //  () |      ()              ()      ()  ##      ##  ()
3 | ..  ..  ..  ()  // |
4 | ##  ()  ()  ..  () |     The computer's picture, any way up (0 of 3 made)
5 | ##  ##  ..  ..  // |      ()  ##      ()  ()          ()      ##
  +--------------------+      ()              ##      ##  ()      ()  ()

Your slide (30 turns left): a1 b1 c2 c3 c4 c5 d1 e1
hint
Your picture is 2 slides away, and the computer's is 2.
Type hint again for a slide.
Your slide (30 turns left): a1 b1 c2 c3 c4 c5 d1 e1
hint
Try b1. The computer can't make its picture in reply.
If every slide were yours, b1 b5 would make your picture.
```

## How to play
- Type the name of a tile in the gap's row or column, such as `a1`. It slides one cell toward the
  gap, and pushes the tiles in front of it.
- You can't slide back against the previous slide. After a push to the left, you may push up, down
  or further left.
- A picture counts anywhere in the tray, turned any way but not mirrored. It scores for its owner,
  no matter who slid, and is replaced by a new one.
- The first to make 3 pictures wins, or else whoever is ahead after 30 turns each.
- `hint` says how far away both pictures are, and a second `hint` suggests a slide. The other
  commands are `show`, `help` and `quit`.

| Option | Effect |
|-|-|
| `--level easy` | The computer finishes its picture and blocks yours when it can, but has no plan. |
| `--level normal` | It also searches 2 slides ahead, to get closer and to set you back. This is the default. |
| `--level hard` | It searches 8 slides ahead. |
| `--seed N` | Replays a game. Each game's seed is in its first line. |
| `--second` | The computer slides first. |

Tiles are colored on a terminal, unless `NO_COLOR` is set.

## What's proved
- The tray always holds six tiles of each pattern and exactly one gap.
- No reply puts the tray back as it was before the previous slide, and there's always a legal slide.
- The tray has enough tiles of each pattern for every picture.
- At every level, the computer chooses a legal slide, and one that finishes its picture if any does.
  Otherwise it neither finishes yours nor leaves it one slide away, if some slide avoids both.
- The two pictures always differ, and nobody holds one that the tray already shows.
- After a slide, a picture that has appeared scores one point and is replaced. A player whose
  picture hasn't appeared keeps it, and their score.

The last three rely on recognizing a picture in the tray, which is only tested, against a plain
model.

## What's only tested
- Legal slides can bring any three tiles together into a picture. The test checks that the distance
  table reaches all 303,600 positions of three tiles and the gap.
- Distances agree with trying every sequence of up to four slides, and the search agrees with plain
  minimax. Each level beats the one below it.
- Which slides are legal, who wins, the hints, the drawing, and the dialogue that passes each
  player's slide to the game.

That there's always a new picture to deal is checked at run time.
