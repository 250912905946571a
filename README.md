# Two Pictures, One Gap

This is a game for people who like sliding-tile puzzles and want an opponent. You play it against
the computer, in a terminal. The two of you share one tray and one gap, and each wants a different
three-tile picture to appear in it, so a slide that helps you may help the computer too.

## Starting a game
With Stet installed, build the game and run it from this folder:

    stet build
    tmp/main --seed 1

It prints the rules, and then the tray and both pictures. In the game below, the player types `hint`
twice and then `b1`, and the computer replies with a slide of its own.

```text
    a   b   c   d   e
  +--------------------+     Your picture, any way up (0 of 3 made)
1 | ##  ##      //  ## |      ##  ()      ()  ##          ()      ()
2 | ()  //  //  //  () |      ()              ()      ()  ##      ##  ()
3 | ..  ..  ..  ()  // |
4 | ##  ()  ()  ..  () |     The computer's picture, any way up (0 of 3 made)
5 | ##  ##  ..  ..  // |      ()  ##      ()  ()          ()      ##
  +--------------------+      ()              ##      ##  ()      ()  ()

Your slide (30 turns left): a1 b1 c2 c3 c4 c5 d1 e1
hint
Your picture is 2 slides away, and the computer's is 2.
Type hint again for a slide.
Your slide (30 turns left): a1 b1 c2 c3 c4 c5 d1 e1
hint
Try b1. The computer can't make its picture in reply.
If every slide were yours, b1 b5 would make your picture.
Your slide (30 turns left): a1 b1 c2 c3 c4 c5 d1 e1
b1
You push b1 right.
The computer pushes a1 right.

    a   b   c   d   e
  +--------------------+     Your picture, any way up (0 of 3 made)
1 |     ##  ##  //  ## |      ##  ()      ()  ##          ()      ()
2 | ()  //  //  //  () |      ()              ()      ()  ##      ##  ()
3 | ..  ..  ..  ()  // |
4 | ##  ()  ()  ..  () |     The computer's picture, any way up (0 of 3 made)
5 | ##  ##  ..  ..  // |      ()  ##      ()  ()          ()      ##
  +--------------------+      ()              ##      ##  ()      ()  ()

Your slide (29 turns left): a2 a3 a4 a5
```

| Option | Effect |
|-|-|
| `--level easy` | The computer finishes its picture and blocks yours when it can, but has no plan. |
| `--level normal` | It also searches 2 slides ahead, to get closer and to set you back. This is the default. |
| `--level hard` | It searches 8 slides ahead. |
| `--seed N` | This replays a game. Each game's seed is in its first line. |
| `--second` | The computer slides first. |

Going second is a real handicap. With `--seed 4 --second`, the computer's first point can't be
stopped, whichever slide you make.

Tiles are colored on a terminal, unless `NO_COLOR` is set.

## The rules
- To slide, type the name of a tile in the gap's row or column, such as `a1`. It moves one cell
  toward the gap, and pushes the tiles in front of it.
- You can't slide back against the previous slide. After a push to the left, you may push up, down
  or further left. The prompt lists the slides that you can make.
- A picture counts anywhere in the tray, turned any way but not mirrored. It scores a point for its
  owner, no matter who slid, and is replaced by a new one.
- Both players start two slides from their pictures. A later picture is two slides away too, or else
  the nearest beyond that. It's one slide away only if there's no other to deal.
- The first to make 3 pictures wins, or else whoever is ahead after 30 turns each.

## Commands
Only a slide uses up your turn.
- `hint` says how far away both pictures are, and a second `hint` suggests a slide.
- `flip` turns your picture into its mirror image, once a game. It's refused if that's the same
  picture, the computer's, or one that the tray already shows.
- `try c2 a2` shows where slides would lead, yours and the computer's alternately. It stops at the
  first that makes a picture or is the game's last.
- `back` takes back your last turn and the computer's reply, and `back 3` takes back three. The same
  slides then get the same replies and the same pictures. It returns to the very start of a turn,
  and gives back any flip that you've made since. In your first turn, it takes back just the flip.
- `review` lists your turns, and says what you missed.
- `show` draws the tray again, `help` prints the rules, and `quit` leaves the game.

When the game is over, you can still `review` it, go `back` and play on, or `quit`.

## What makes a slide good
Reviews and hints judge your slides in these terms.
- A slide *scores* if it makes your picture.
- It *blocks* if neither it nor any reply makes the computer's. One that ends the game has no reply.
- It's a *trap* if, however you answer, the computer can make its picture appear, without yours
  appearing, within the next three slides (or fewer, if fewer remain).
- It *clinches* if you have two points, the computer has fewer, it makes no picture, some reply
  makes the computer's, and every such reply makes yours too. The computer always takes its point,
  so a clinch wins in two slides. The game's last slide has no reply, so it can't clinch.
- A win or a loss is *forced* if the winner can ensure, against any legal slides, that the next
  slide to make any picture leaves them alone with three points.

The *best* slides are those in the first of these groups that has any:
1. The slide scores and blocks.
2. It scores, without making the computer's picture.
3. It scores.
4. It clinches.
5. It blocks, and isn't a trap.
6. It blocks.
7. It doesn't make the computer's picture.
8. It's legal.

Groups 2 and 3 are skipped when the computer has two points, you have fewer, some slide blocks, and
it isn't the last slide.

## Reviews
Each line of a review has the turn's number, your slide, any reply, and the score afterwards, yours
first. If you made a mistake, a note and the best slides follow.

    2. e4 d4 (0-1) Missed a block. Better: e2 e3

If you flipped in that turn, "flip" comes before your slide, which is judged by the flipped picture.

A slide gets a note unless it's one of the best, clinches or wins the game, even as a last slide
that passes up a point. The note is the first that fits: "Missed a point.", "Gave away a point.",
"Missed a block." or "Walked into a trap." If the best slides clinch, it's always "Missed a point."

At 2-2, when the best slides make both pictures, you may play on. A slide that blocks and isn't a
trap then gets no note, though "Better:" doesn't list it.

Reviews don't look for forced wins. So when a clinch is best, a slide that forces a win just as
quickly still gets "Missed a point."

## Hints
Among the slides that a review wouldn't fault, a hint advises the quickest clinch or forced win.
Failing that, it avoids a forced loss, or else puts it off longest. At 2-2, when the best slides
make both pictures, it advises that draw unless another slide forces a win, and says which.

Hints look for forced wins and losses within eight slides, counting the one that they advise, or
within fewer if fewer remain. They don't see one that takes longer.

If your picture is more than one slide away, a hint usually adds a *route*, which is a shortest way
to make it if every slide were yours. The route needn't begin with the advised slide.

## What's proved
`stet prove` proves the following for every game. These proofs are about the game itself, and not
about how your lines are read or what's printed.

- **The tray** always holds six tiles of each pattern and exactly one gap. The legal slides are just
  those that the rules give. There's always one, and none undoes the previous slide.
- **A picture** is found just when the rules say that it counts. Legal slides can make any picture
  from any tray, if nobody interferes. Its distance is exactly the fewest that do, and the route
  that's worked out is legal, is that short, and makes it if the game doesn't end first. Distances
  come from a table that's filled by an unproved search. The build checks every entry, and that
  check is proved.
- **Scoring and dealing** follow the rules above. There's always a picture to deal, the two pictures
  always differ, and nobody holds one that the tray already shows. The game is over just when
  someone has 3 points or the slides run out, and the higher score wins.
- **The computer** always makes a legal slide, at the level that the game began with. It finishes
  its picture if it can. Among the slides that finish its picture, or among all if none does, it
  avoids finishing yours if it can, and then leaving yours one slide away. A slide that you type is
  only ever made on your turn.
- **A flip** swaps the ends of your picture, and changes nothing else in the position. At most one
  stands, and taking it back lets you flip again. During play, it's refused just for the reasons
  above, and that leaves the game as it was.
- **Going back** N turns drops just those turns, and any flip in or after them. With fewer than N it
  changes nothing, except to undo a flip in the first turn. The game always matches a replay of its
  record of slides and flips, and only `back`, `flip` or a slide changes the game or that record.
- **A review's judge** finds exactly the best slides and the mistakes that are described above.
  There's always a best slide, and none of them makes the mistake that you're blamed for.
- **A hint's slide** is never judged a mistake, unless you flip after the hint. While nobody has two
  points, it's one of the best.
  - It never passes up a clinch or a forced win, except for a win that's as quick, and a clinch does
    win. If it loses by force, so does every slide that a review wouldn't fault, at least as soon.
  - Before the last slide, if the computer has two points and some slide blocks, it doesn't give the
    computer a winning third, at once or in reply.
  - It follows the computer's rules from your side, except to clinch, to make that block when you're
    behind and no scoring slide does, or at 2-2 to force a win.

Making a slide, dealing, and working out a distance or a route are proved never to panic. Elsewhere,
indexes and arithmetic that the compiler can't show to be safe are checked at run time.

## What's only tested
`stet test --scripts` runs the tests. They include the games in test/transcripts, which you can
read. The following are tested but not proved.

- Options and typed lines lead to the right actions, and a refused slide changes nothing.
- Each slide that you type adds just one turn to the game's record, and loses nothing from it.
- All that's printed is right. That covers the drawing, the messages, `try`, a review's lines, what
  a hint says of distances, its slide and its route, and the total of turns taken back.
- Hints restart after `back` and `flip`, and at 2-2 they advise the draw when no slide forces a win.
- The computer, hints and reviews don't reckon with a flip that you haven't made.
- Among the slides that the proved rules allow, the computer and hints pick the right one. The
  search agrees with plain minimax up to five slides ahead, each level searches as far as it says,
  and each beats the one below it.
- Deals vary, and a seed replays its game.
- A game starts at all. The tray is shuffled again until two pictures are two slides away, and that
  loop isn't proved to end.
