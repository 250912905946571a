// The duel: whose turn it is, who scores, and which pictures come next.
import random
import ./distances { Distances, distance_follows_slides }
import ./grid { Cell }
import ./picture { Picture, all_pictures, no_picture_is_left_out, some_picture_is_free }
import ./tray { Tray }

pub const pictures_to_win = 3

// Careful players could spoil each other's pictures forever. This is even, so that turns are equal.
pub const slides_per_game = 60

// How many slides away a new picture should be. At 3, games drag.
const deal_distance = 2

pub type Player = human | computer
pub type Outcome = won(Player) | drawn
pub data Hand { picture: Picture, score: Size = 0 }
pub type FlipRefusal = used | ends_match | same_as_rival | already_shown

// The players whose pictures a tray shows.
pub type Scorers = nobody | only(Player) | both

pub fn Scorers.has(self, player: Player) -> Bool { self == :only(player) or self == :both }

pub fn Player.rival(self) -> Player {
  if self == :human { :computer } else { :human }
}

pub fn Hand.is_one_point_from_winning(self) -> Bool { @score == pictures_to_win - 1 }

pub type Game {
  pub readonly tray: Tray,
  pub readonly human: Hand,
  pub readonly computer: Hand,
  pub readonly to_move: Player,
  pub readonly slides_left: Size,
  pub readonly has_flipped: Bool = false,
  rng: random.Rng,
}
  claim @human.picture != @computer.picture
  claim not @human.picture.is_in(@tray) and not @computer.picture.is_in(@tray)

pub fn Game.new(take rng: random.Rng, first: Player, distances: Distances) -> Game {
  claim distances.to(result.human.picture, result.tray) == 2
  claim distances.to(result.computer.picture, result.tray) == 2
  claim result.human.score == 0 and result.computer.score == 0 and not result.has_flipped
  claim result.tray.last_slide is none  // No slide is barred at the start.
  claim result.to_move == first and result.slides_left == slides_per_game

  tray = fair_tray(distances, edit rng)
  human = Hand { picture: deal(tray, none, distances, edit rng) }
  proof another_is_as_far(human.picture, tray, distances)
  computer = Hand { picture: deal(tray, human.picture, distances, edit rng) }
  Game { tray, human, computer, to_move: first, slides_left: slides_per_game, rng }
}

// Shuffles until both players can start equally far from their pictures.
fn fair_tray(distances: Distances, edit rng: random.Rng) -> Tray {
  claim all_pictures.count(picture => distances.to(picture, result) == deal_distance) >= 2

  loop {
    tray = Tray.shuffled(edit rng)
    if all_pictures.count(picture => distances.to(picture, tray) == deal_distance) >= 2 {
      return tray
    }
  }
}

proof fn another_is_as_far(taken: Picture, tray: Tray, distances: Distances) {
  require all_pictures.count(picture => distances.to(picture, tray) == deal_distance) >= 2
  claim any other: Picture {
    other != taken and distances.to(other, tray) == deal_distance
  }

  prove all_pictures.count(picture => picture == taken) <= 1
  prove all_pictures.count(
    picture => picture != taken and distances.to(picture, tray) == deal_distance
  ) > 0
}

pub fn Game.hand(self, player: Player) -> Hand {
  if player == :human { @human } else { @computer }
}

// Who would score if slides led to this tray, with no picture made on the way.
pub fn Game.scorers(self, tray: Tray) -> Scorers {
  claim result.has(:human) == @human.picture.is_in(tray)
  claim result.has(:computer) == @computer.picture.is_in(tray)

  match (@human.picture.is_in(tray), @computer.picture.is_in(tray)) {
    (false, false) => :nobody
    (true, false) => :only(:human)
    (false, true) => :only(:computer)
    (true, true) => :both
  }
}

// Either player's next point ends the game, and a point each draws it.
pub fn Game.is_two_all(self) -> Bool {
  @human.is_one_point_from_winning() and @computer.is_one_point_from_winning()
}

// Returns none while the game is still going.
pub fn Game.outcome(self) -> Outcome? {
  claim (result is none)
    == (@slides_left > 0 and @human.score < pictures_to_win and @computer.score < pictures_to_win)
  claim if result is not none {
    (result == :won(:human)) == (@human.score > @computer.score)
      and (result == :won(:computer)) == (@computer.score > @human.score)
  }

  if @slides_left > 0 and max(@human.score, @computer.score) < pictures_to_win { return none }
  if @human.score == @computer.score { return :drawn }
  :won(if @human.score > @computer.score { :human } else { :computer })
}

pub fn Game.play(edit self, pushed: Cell, distances: Distances) {
  proved require @tray.allows(pushed) and @outcome() is none
  claim @tray == (old @tray).after(pushed)
  claim @to_move != old @to_move and @slides_left == old @slides_left - 1
  claim @has_flipped == old @has_flipped
  claim is_settled(old @human, @human, @tray) and is_settled(old @computer, @computer, @tray)
  claim @human.picture == old @human.picture
    or is_fairest(@human.picture, @computer.picture, @tray, distances)
  claim @computer.picture == old @computer.picture
    or is_fairest(@computer.picture, @human.picture, @tray, distances)
  claim never panics

  @tray = @tray.after(pushed)
  @human.settle(@tray, @computer.picture, distances, edit @rng)
  @computer.settle(@tray, @human.picture, distances, edit @rng)
  @to_move = @to_move.rival()
  @slides_left -= 1
}

pub fn Game.after(self, pushed: Cell, distances: Distances) -> Game {
  proved require @tray.allows(pushed) and @outcome() is none

  var next = self
  next.play(pushed, distances)
  next
}

// The last two refusals keep the claims on Game, which a mirror image could otherwise break.
pub fn Game.flip_refusal(self) -> FlipRefusal? {
  claim (result == :used) == @has_flipped
  claim if not @has_flipped {
    (result == :ends_match) == (@human.picture.first == @human.picture.last)
      and (result == :same_as_rival) == is_mirror_image(@computer.picture, @human.picture)
      and (result == :already_shown) == any shown: Picture {
        is_mirror_image(shown, @human.picture) and shown.is_in(@tray)
      }
  }

  if @has_flipped { return :used }

  mirrored = @human.picture.mirrored()
  if mirrored == @human.picture { return :ends_match }
  if mirrored == @computer.picture { return :same_as_rival }
  if mirrored.is_in(@tray) { :already_shown } else { none }
}

// Turns the player's picture into its mirror image.
pub fn Game.flip(edit self) {
  proved require @flip_refusal() is none
  claim is_mirror_image(@human.picture, old @human.picture) and @human.score == old @human.score
  claim identical(self, Game { ..old self, human: @human, has_flipped: true })

  @human.picture = @human.picture.mirrored()
  @has_flipped = true
}

pub fn Game.has_flipped_since(self, earlier: Game) -> Bool {
  @has_flipped and not earlier.has_flipped
}

spec fn is_mirror_image(one: Picture, other: Picture) -> Bool {
  one.corner == other.corner and one.first == other.last and one.last == other.first
}

// A picture that has appeared scores one point and is replaced. Any other is kept.
spec fn is_settled(before: Hand, now: Hand, tray: Tray) -> Bool {
  if before.picture.is_in(tray) {
    now.score == before.score + 1 and now.picture != before.picture
  } else {
    now == before
  }
}

// If another picture could be dealt that's two or more slides away, so is this one, and no farther.
spec fn is_fairest(dealt: Picture, taken: Picture?, tray: Tray, distances: Distances) -> Bool {
  every other: Picture {
    if other != taken and distances.to(other, tray) >= 2 {
      2 <= distances.to(dealt, tray) <= distances.to(other, tray)
    }
  }
}

fn Hand.settle(edit self, tray: Tray, taken: Picture, distances: Distances, edit rng: random.Rng) {
  if @picture.is_in(tray) {
    @score += 1
    @picture = deal(tray, taken, distances, edit rng)
  }
}

// Picks at random among the free pictures whose distance is fairest.
fn deal(tray: Tray, taken: Picture?, distances: Distances, edit rng: random.Rng) -> Picture {
  claim result != taken and not result.is_in(tray)
  claim is_fairest(result, taken, tray, distances)
  claim never panics

  proof some_picture_is_free(tray, taken)
  proof no_picture_is_left_out()
  prove every other: Picture { (distances.to(other, tray) <= 0) == other.is_in(tray) } by {
    distance_follows_slides(distances, other, tray)
  }

  var deck = copy all_pictures
  rng.shuffle(edit deck)
  prove every other: Picture { deck.has(other) } by { prove all_pictures.has(other) }
  free = deck.filter(picture => picture != taken and not picture.is_in(tray))
  prove every other: Picture {
    if other != taken and distances.to(other, tray) >= 2 { free.has(other) }
  } by {
    prove not other.is_in(tray)
  }

  dealt = free.min_by(picture => unfairness(distances.to(picture, tray)))
    else panic("the gap breaks at least 3 of the 64 placements, so 3 of the 64 pictures are absent")
  prove every other in free {
    unfairness(distances.to(dealt, tray)) <= unfairness(distances.to(other, tray))
  }

  prove distances.to(dealt, tray) > 0
  dealt
}

// A picture that's one slide away could be a free point, so it's the last resort.
fn unfairness(distance: Int) -> (Bool, Int) { (distance == 1, (distance - deal_distance).abs()) }
