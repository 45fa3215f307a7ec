// The tiles that were left when a hand ended, and what follows from those that are known.
import ./position { Position, Turn }
import ./score { Win, score }
import ./seat { Seat }
import ./tile { Tile, full_set, pips_in }

// What has been entered for East, North and West.
pub type TurnedUp = Map<Seat, List<Tile>>

// Why some tiles can't be what a player had left.
pub type Misfit =
  | not_over
  | already_known
  | played(Tile)
  | souths(Tile)
  | repeated(Tile)
  | given_to(Tile, Seat)
  | wrong_count(given: Int, left: Int)

// The hand is over, these are as many tiles as the seat had left, and each is one that South never
// saw and that's given only once.
pub spec fn fits(end: Position, turned_up: TurnedUp, seat: Seat, tiles: [Tile]) -> Bool {
  end.ending() is not none
    and seat != :south
    and 0 < tiles.size
    and tiles.size == end.tiles_left(seat)
    and every tile in tiles {
      end.hidden.has(tile)
        and tiles.count(it => it == tile) == 1
        and every other, theirs in turned_up { other == seat or not theirs.has(tile) }
    }
}

// Whatever has been entered for this same seat is ignored, since these tiles would replace it.
pub fn misfit(end: Position, turned_up: TurnedUp, seat: Seat, tiles: [Tile]) -> Misfit? {
  claim (result is none) == fits(end, turned_up, seat, tiles)

  // The reason that's given is true.
  claim match result {
    none => true
    some(:not_over) => end.ending() is none
    some(:already_known) => seat == :south or end.tiles_left(seat) == 0
    some(:played(tile)) => tiles.has(tile) and any turn in end.turns { turn.tile() == tile }
    some(:souths(tile)) => tiles.has(tile) and end.hand.has(tile)
    some(:repeated(tile)) => tiles.count(it => it == tile) > 1
    some(:given_to(tile, other)) => tiles.has(tile)
      and other != seat
      and turned_up.get(other) is some(theirs)
      and theirs.has(tile)
    some(:wrong_count(given, left)) =>
      given == tiles.size and left == end.tiles_left(seat) and given != left
  }

  if end.ending() is none { return :not_over }
  left = end.tiles_left(seat)
  if seat == :south or left == 0 { return :already_known }
  for at, tile in tiles {
    invariant every done in tiles[..at] {
      end.hidden.has(done)
        and tiles.count(it => it == done) == 1
        and every other, theirs in turned_up { other == seat or not theirs.has(done) }
    }

    if end.hand.has(tile) { return :souths(tile) }
    if not end.hidden.has(tile) { return :played(tile) }
    if tiles.count(it => it == tile) > 1 { return :repeated(tile) }
    other = Seat.all.first_where(it => it != seat and turned_up.get(it)?.has(tile) == true)
    if other is some(owner) { return :given_to(tile, owner) }
  }

  if tiles.size == left { none } else { :wrong_count(tiles.size, left) }
}

// The tiles that can't be among those that a seat had left, whichever others it's given.
pub fn spoken_for(end: Position, turned_up: TurnedUp, seat: Seat) -> List<Tile> {
  claim every tile: Tile {
    result.has(tile)
      == ((any turn in end.turns { turn.tile() == tile })
        or end.hand.has(tile)
        or any other, theirs in turned_up { other != seat and theirs.has(tile) })
  }

  prove every turn in end.turns {
    if turn.tile() is some(tile) { not end.hidden.has(tile) }
  } by {
    if turn.tile() is some(tile) { prove end.turns.count(it => it.tile() == tile) > 0 }
  }

  full_set().filter(tile => {
    not end.hidden.has(tile) or turned_up.any((other, theirs) => other != seat and theirs.has(tile))
  })
}

// Setting tiles apart never stands in the way of tiles that would be accepted.
pub proof fn tiles_that_fit_are_free(
  end: Position,
  turned_up: TurnedUp,
  seat: Seat,
  tiles: [Tile],
) {
  require fits(end, turned_up, seat, tiles)
  claim every tile in tiles { not spoken_for(end, turned_up, seat).has(tile) }
}

// `end` is the last position of a hand, as South saw it.
pub type Showdown { pub readonly end: Position, pub readonly turned_up: TurnedUp }
  claim every seat, tiles in @turned_up { fits(@end, @turned_up, seat, tiles) }

// Leaves out the tiles of any player whose tiles don't fit.
pub fn Showdown.new(take end: Position, entered: TurnedUp) -> Showdown {
  claim result.end == end
  claim every seat: Seat {
    result.turned_up.get(seat)
      == if entered.get(seat) is some(tiles) and fits(end, entered, seat, tiles) {
        some(tiles)
      } else {
        none
      }
  }

  var turned_up = copy entered
  turned_up.retain((seat, tiles) => misfit(end, entered, seat, tiles) is none)
  Showdown { end, turned_up }
}

// What a player had left, if that's known.
pub fn Showdown.left_with(self, seat: Seat) -> List<Tile>? {
  claim (result is not none)
    == (seat == :south or @end.tiles_left(seat) == 0 or @turned_up.has(seat))
  claim if result is some(tiles) {
    tiles.size == @end.tiles_left(seat)
      and if seat == :south {
        tiles == @end.hand
      } else {
        tiles.is_empty() or @turned_up.get(seat) == tiles
      }
  }

  if seat == :south { return @end.hand }
  if @end.tiles_left(seat) == 0 { return [] }
  @turned_up.get(seat)
}

pub fn Showdown.knows(self, seat: Seat) -> Bool { @left_with(seat) is not none }

pub fn Showdown.missing(self) -> List<Seat> { Seat.all.filter(seat => not @knows(seat)) }

// What a player held after `step` moves, if that's known.
pub fn Showdown.held_by(self, seat: Seat, step: Int) -> List<Tile>? {
  require 0 <= step <= @end.turns.size
  claim (result is not none) == @knows(seat)
  claim if result is some(held) and @left_with(seat) is some(left) {
    every tile: Tile {
      held.has(tile)
        == (left.has(tile) or any at in step..@end.turns.size {
          @end.turns[at].seat == seat and @end.turns[at].tile() == tile
        })
    }
  }

  // Everyone was dealt ten different tiles.
  claim if step == 0 and result is some(dealt) {
    dealt.size == 10 and every tile: Tile { dealt.count(it => it == tile) <= 1 }
  }

  left = try @left_with(seat)
  prove every tile: Tile {
    left.count(it => it == tile) + @end.turns.count(turn => turn.tile() == tile) <= 1
  } by {
    cases left.has(tile)
  }

  (left + laid_by(seat, @end.turns[step..])).sorted()
}

fn laid_by(seat: Seat, turns: [Turn]) -> List<Tile> {
  claim result.size == turns.count(turn => turn.is_play_by(seat))
  claim every tile: Tile {
    result.count(it => it == tile) <= turns.count(turn => turn.tile() == tile)
      and result.has(tile) == any turn in turns { turn.seat == seat and turn.tile() == tile }
  }

  var laid = List<Tile>()
  for turn in turns {
    if turn.seat == seat and turn.tile() is some(tile) { laid.push(tile) }
  }

  laid
}

// A tile that's known to have been left was never played, and only one player had it.
pub proof fn no_tile_is_in_two_places(known: Showdown, seat: Seat, tile: Tile) {
  require known.left_with(seat) is some(left) and left.has(tile)
  claim every turn in known.end.turns { turn.tile() != tile }
  claim every other: Seat {
    if other != seat and known.left_with(other) is some(theirs) { not theirs.has(tile) }
  }

  // A turned-up tile is one that South never saw, and it's given only once.
  prove every other: Seat {
    if known.turned_up.get(other) is some(theirs) and theirs.has(tile) {
      other == seat and known.end.hidden.has(tile) and not known.end.hand.has(tile)
    }
  } by {
    cases seat == :south
  }
}

// Of the tiles that were played, a player is said to have been dealt just those that they laid.
pub proof fn each_play_is_from_its_own_deal(known: Showdown, seat: Seat, dealt: [Tile]) {
  require known.held_by(seat, 0) is some(held) and held[..] == dealt
  claim every turn in known.end.turns {
    if turn.tile() is some(tile) { dealt.has(tile) == (turn.seat == seat) }
  }

  prove every tile in known.left_with(seat) else [] {
    every turn in known.end.turns { turn.tile() != tile }
  } by {
    no_tile_is_in_two_places(known, seat, tile)
  }
}

pub type RealHolder = player(Seat) | asleep | not_known

// Who was dealt a tile, which no chart may lean on.
pub fn Showdown.real_holder(self, tile: Tile) -> RealHolder {
  // It's whoever played it or had it left. No tile has two such players.
  claim every seat: Seat {
    (result == :player(seat))
      == ((any turn in @end.turns { turn.seat == seat and turn.tile() == tile })
        or (@left_with(seat) is some(left) and left.has(tile)))
  }

  // Any other is asleep once all four are known, and not before.
  claim if result is not :player(_) {
    (result == :asleep) == every seat: Seat { @knows(seat) }
  }

  if @end.place_of(tile) is :played(at) { return :player(@end.turns[at].seat) }
  if Seat.all.first_where(seat => @left_with(seat)?.has(tile) == true) is some(seat) {
    proof no_tile_is_in_two_places(self, seat, tile)
    return :player(seat)
  }

  if @missing().is_empty() { :asleep } else { :not_known }
}

// `pips` is in the order of the seats.
pub data Outcome { pips: [Int; 4], win: Win? }

pub fn Showdown.outcome(self) -> Outcome? {
  // There's a result exactly when the hand is over and all four are known.
  claim (result is not none) == (@end.ending() is not none and every seat: Seat { @knows(seat) })
  claim if result is some(outcome) {
    (@end.ending() is some(ending) and outcome.win == score(ending, outcome.pips))
      and every seat: Seat {
        @left_with(seat) is some(tiles)
          and outcome.pips[Int(seat)] == tiles.sum(tile => Int(tile.high) + tile.low)
      }
  }

  pips = [
    pips_in(try @left_with(:south)),
    pips_in(try @left_with(:east)),
    pips_in(try @left_with(:north)),
    pips_in(try @left_with(:west)),
  ]
  Outcome { pips, win: score(try @end.ending(), pips) }
}
