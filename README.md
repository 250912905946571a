# Two Pictures, One Gap

A sliding-tile duel against the computer, in the terminal. You share one tray and one gap, and each
of you wants a different three-tile picture to appear in it.

    stet build
    tmp/main --seed 1

After the rules, that prints the tray. Here the player asks for two hints.

```text
    a   b   c   d   e
  +--------------------+     Your picture, any way up (0 of 3 made)
1 | ##  ##      //  ## |      ##  ()      ()  ##          ()      ()
2 | ()  //  //  //  () |      ()              ()      ()  ##      ##  ()
3 | ..  ..  ..  ()  // |
4 | ##  ()  ()  ..  () |     The computer's picture, any way up (0 of 3 made)
5 | ##  ##  ..  ..  // |      ()  ##      ()  ()          ()      ##
  +--------------------+      ()              ##      ##  ()      ()  ()

Your slide (30 turns left): a1 b1 c2 c3 c4 c5 d1 e1
hint
Your picture is 2 slides away, and the computer's is 2.
Type hint again for a slide.
Your slide (30 turns left): a1 b1 c2 c3 c4 c5 d1 e1
hint
Try b1. The computer can't make its picture in reply.
If every slide were yours, b1 b5 would make your picture.
```

## How to play
- Type the name of a tile in the gap's row or column, such as `a1`. It slides one cell toward the
  gap, and pushes the tiles in front of it.
- You can't slide back against the previous slide. After a push to the left, you may push up, down
  or further left.
- A picture counts anywhere in the tray, turned any way but not mirrored. It scores for its owner,
  no matter who slid, and is replaced by a new one.
- The first to make 3 pictures wins, or else whoever is ahead after 30 turns each.
- `flip` turns your picture into its mirror image, once a game, and costs no turn. It's refused if
  that's the same picture, the computer's, or one that the tray already shows.
- `hint` says how far away both pictures are, and a second `hint` suggests a slide.
- `try c2 a2` shows where slides would lead, yours and the computer's alternately. It stops at the
  first that makes a picture or is the game's last.
- `back` takes back your last turn and the computer's reply, and `back 3` takes back three. The same
  slides then get the same replies and the same pictures. It returns to the very start of a turn, and
  gives back any flip that you've made since. In your first turn, it takes back just the flip.
- `review` lists your turns, and says what you missed (see below).
- The other commands are `show`, `help` and `quit`.
- After the verdict you can still `review`, go `back` and play on, or `quit`.

| Option | Effect |
|-|-|
| `--level easy` | The computer finishes its picture and blocks yours when it can, but has no plan. |
| `--level normal` | It also searches 2 slides ahead, to get closer and to set you back. This is the default. |
| `--level hard` | It searches 8 slides ahead. |
| `--seed N` | Replays a game. Each game's seed is in its first line. |
| `--second` | The computer slides first. |

Tiles are colored on a terminal, unless `NO_COLOR` is set.

## Hints
A win or a loss is *forced* if the winner can ensure, against any legal slides, that the next slide
to make any picture leaves them alone with three points. Hints look for that within eight slides,
counting the one that they advise, or within fewer if fewer remain. They don't see one that takes
longer.

Among the slides that a review wouldn't fault, a hint advises the quickest clinch (see below) or
forced win. Failing that, it avoids a forced loss, or else puts it off longest. At 2-2, when the best
slides make both pictures, it advises that draw unless another slide forces a win, and says which.

## Reviews
Each line has the turn's number, your slide, any reply, and the score afterwards, yours first.

    2. e4 d4 (0-1) Missed a block. Better: e2 e3

If you flipped in that turn, "flip" comes before your slide, which is judged by the flipped picture.

A slide *scores* if it makes your picture. It *blocks* if neither it nor any reply makes the
computer's, and one that ends the game has no reply. It's a *trap* if, however you answer, the
computer can make its picture appear, without yours appearing, within the next three slides (or
fewer, if fewer remain). It *clinches* if you have two points, the computer has fewer, it makes no
picture, some reply makes the computer's, and every such reply makes yours too. The computer always
takes its point, so a clinch wins. The best slides are the first of these groups that has any:
1. scores and blocks
2. scores, without making the computer's picture
3. scores
4. clinches
5. blocks, and isn't a trap
6. blocks
7. doesn't make the computer's picture
8. is legal

Groups 2 and 3 are skipped when the computer has two points, you have fewer, some slide blocks, and
it isn't the last slide.

A slide gets a note unless it's one of the best, wins the game or clinches. The note is the first
that fits: "Missed a point.", "Gave away a point.", "Missed a block." or "Walked into a trap." If the
best slides clinch, it's always "Missed a point."

At 2-2, when the best slides make both pictures, you may play on. A slide that blocks and isn't a
trap then gets no note, though "Better:" doesn't list it.

## What's proved
The proofs are about the game itself. That the line you type leads to the right action, and that
what's printed is right, are only tested.

**The tray**
- It always holds six tiles of each pattern and exactly one gap.
- No reply puts it back as it was before the previous slide, and there's always a legal slide.
- Any tile in the gap's row or column may be pushed, unless that goes back against the previous
  slide.

**Pictures and distances**
- A picture is found just when its three tiles lie around a corner, turned any way but not mirrored.
- From any tray, legal slides can make any picture, if nobody interferes.
- A picture's distance is exactly the fewest legal slides that make it. The route that's worked out
  for a hint is legal, is that short, and makes the picture, if the game doesn't end first.

The last two rest on a table of distances that's filled when the program is built. The search that
fills it isn't proved. Instead the build checks every entry, and stops if one is wrong. That check is
proved.

**The game**
- The two pictures always differ, and nobody holds one that the tray already shows.
- After a slide, a picture that has appeared scores one point and is replaced. A player whose
  picture hasn't appeared keeps it, and their score.
- There's always a new picture to deal.
- Both players start with no points, two slides from their pictures. A later picture is two slides
  away too, or else the nearest beyond that. It's one slide away only if there's no other to deal.
- The game is over just when someone has 3 points or the slides run out, and the higher score wins.

**The computer,** at every level
- It makes a legal slide, and one that finishes its picture if any does. It finishes yours with the
  same slide only if it can't finish its own without that. If it can finish its own and keep yours
  more than one slide away, it does.
- Otherwise it neither finishes yours nor leaves it one slide away, if some slide avoids both. It
  finishes yours only if every slide does.
- All of its slides in a game follow those rules, and it stays at the level that the game began
  with. A slide that you type is only ever made on your turn.

**Hints**
- A hint never passes up a clinch or a forced win, except for a win that's as quick. A clinch counts
  as two slides, and it does win, whichever reply the computer's rules allow.
- If the advised slide loses by force, then so does every slide that a review wouldn't fault, and at
  least as soon.
- While nobody has two points, a hint chooses among just the review's best slides.
- Before the game's last slide, if the computer has two points and some slide blocks, the advised
  slide doesn't give it a winning third, at once or in reply.
- The advised slide follows the computer's rules above, from your side, unless it clinches. It may
  also pass up a point for that block, when you're behind and no slide both scores and blocks, or at
  2-2 for a forced win.

**Flipping**
- A flip swaps the two ends of your picture, and changes nothing else in the position.
- A game has at most one flip that you haven't taken back. Taking it back lets you flip again.
- During play, a flip is refused just when it's used, the ends match, or the mirror image is the
  computer's picture or already in the tray. A refused flip leaves the game as it was.

**Going back**
- The game goes as if you'd typed only the slides and the flip that you haven't taken back. The
  proved part is that it always matches a replay of its own record of them, down to the computer's
  later slides and the pictures to come. That each slide you type adds just one turn to that record,
  and loses nothing from it, is only tested.
- Going back N turns drops just those turns, and any flip in or after them. If there are fewer than
  N, it leaves the game as it was, except that going back one undoes a flip in the first turn.
- No command but `back`, `flip` or a slide changes the game or its record.

**Reviews**
- The best slides are exactly those of the groups above, and there's always one.
- A slide is judged a mistake just when it isn't one of them, and doesn't win, clinch or play on
  at 2-2 as above. The mistake is the first of the four that fits, and none of the best slides
  makes it.
- The slide that a hint advises is never judged a mistake, unless you flip after the hint.

## What's only tested
- Reading options and commands, and doing what they ask: that the slide that's made is the one you
  typed, that `back 3` goes back three turns, and that `flip` leads to a flip.
- That a refused slide changes nothing.
- All that `try` prints, which is compared with making its slides in real games.
- A review's lines: their flips, replies and scores, and that each prints the right note and better
  slides for the slide that you made.
- The total of turns taken back, that hints restart after `back` and `flip`, and the prompt after
  the verdict.
- That the computer, hints and reviews don't reckon with a flip that you haven't made. Games that
  were recorded before there was a `flip` still go the same way.
- The drawing, the messages, and which tiles get brackets when a picture is made.
- That hints give the right player's distance and route, and say what's true of that route and of
  the advised slide. That includes cutting a route that would lose.
- That at 2-2 a hint advises the draw when no slide forces a win.
- Which of the slides that those rules allow the computer or a hint picks. The search agrees with
  plain minimax up to five slides ahead, each level searches as far as it says, and each beats the
  one below it.
- That deals vary, and that a seed replays its game.
- That a game starts at all: the tray is shuffled again until two pictures are two slides away, and
  that loop isn't proved to end.

Making a slide, dealing, and working out a distance or a route are proved never to panic. Elsewhere,
indexes and arithmetic that the compiler can't show to be safe are checked at run time.
