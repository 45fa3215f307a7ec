// The rules of play, and all that South has seen at one moment of a hand.
import ./seat { Seat, tiles_asleep, tiles_each }
import ./tile { Pips, Tile, full_set }

// The ten tiles that South was dealt.
pub type Dealt = List<Tile>
  where it.size == tiles_each and it.all(tile => it.count(other => other == tile) == 1)

// A tile as it's laid: `inner` touches the line, and `outer` is left open.
pub data Laid { inner: Pips, outer: Pips }

pub fn Laid.tile(self) -> Tile {
  claim every pips: Pips { result.has(pips) == (pips == @inner or pips == @outer) }

  Tile(@inner, @outer)
}

pub fn Laid.name(self) -> Text { "{@inner}-{@outer}" }

pub type Move = pass | play(Laid)

// The two open numbers.
pub data Ends { left: Pips, right: Pips }

pub fn Ends.has(self, pips: Pips) -> Bool { @left == pips or @right == pips }

pub fn Ends.accept(self, tile: Tile) -> Bool { tile.has(@left) or tile.has(@right) }

// A move as the table saw it. A pass keeps the numbers that were open, since they're its evidence.
pub type Act = passed(Ends) | played(Laid)
pub data Turn { seat: Seat, act: Act }

pub fn Turn.tile(self) -> Tile? {
  match @act {
    :played(laid) => laid.tile()
    :passed(_) => none
  }
}

pub spec fn Turn.is_of(self, move: Move) -> Bool {
  match move {
    :play(laid) => @act == :played(laid)
    :pass => @act is :passed(_)
  }
}

pub fn Turn.is_play_by(self, seat: Seat) -> Bool { @seat == seat and @act is :played(_) }

// Where a tile is, as far as South can see. A tile that was played has the index of its turn.
pub type Place = in_hand | hidden | played(at: Int)

pub type Ending = went_out(Seat) | blocked

// Why a move can't have happened. A move that merely contradicts a pass can happen, so it isn't
// here.
pub type Refusal =
  | hand_is_over
  | opening_pass
  | already_played
  | not_in_hand
  | in_hand
  | does_not_fit

pub type Position {
  pub readonly hand: List<Tile>,
  pub readonly hidden: List<Tile>,
  pub readonly turns: List<Turn>,
  pub readonly ends: Ends?,
  pub readonly to_move: Seat,
}
  // Each of the fifty-five tiles is in exactly one place.
  claim every tile: Tile {
    @hand.count(it => it == tile)
        + @hidden.count(it => it == tile)
        + @turns.count(turn => turn.tile() == tile)
      == 1
  }
  // The hidden tiles are just enough for the other three hands and the fifteen that are asleep.
  claim @hidden.size
    == tiles_asleep
      + left_with(@turns, :east)
      + left_with(@turns, :north)
      + left_with(@turns, :west)
  claim @hand.size == left_with(@turns, :south)
  claim every seat: Seat { left_with(@turns, seat) >= 0 }
  // The turn has gone one seat to the right with each move, whether it was a play or a pass.
  claim every at in 0..@turns.size { is_seats_after(@to_move, @turns[at].seat, @turns.size - at) }
  // The open numbers are those that the plays have left, both now and at each pass.
  claim if @ends is some(ends) { are_left_open(ends, @turns) } else { @turns.is_empty() }
  claim every at in 0..@turns.size {
    if @turns[at].act is :passed(ends) { are_left_open(ends, @turns[..at]) }
  }

pub spec fn is_seats_after(later: Seat, earlier: Seat, count: Int) -> Bool {
  Int(later) == (Int(earlier) + count) % 4
}

// Works out the ends without following the line. The opening tile opens both of its numbers, and
// each later one covers a number and opens another.
pub spec fn are_left_open(ends: Ends, turns: [Turn]) -> Bool {
  turns.size > 0 and turns[0].act is :played(opening) and every pips: Pips {
    Int(ends.left == pips) + Int(ends.right == pips)
      == 2 * Int(opening.inner == pips)
        + turns.count(turn => turn.act is :played(laid) and laid.outer == pips)
        - turns.count(turn => turn.act is :played(laid) and laid.inner == pips)
  }
}

fn left_with(turns: [Turn], seat: Seat) -> Int {
  tiles_each - turns.count(turn => turn.is_play_by(seat))
}

pub fn Position.new(dealt: Dealt, opener: Seat) -> Position {
  claim result.hand == dealt and result.turns.is_empty() and result.to_move == opener

  var hidden = full_set()
  for at, taken in dealt {
    invariant hidden.size == 55 - at
    invariant every tile: Tile {
      dealt[..at].count(it => it == tile) + hidden.count(it => it == tile) == 1
    }

    remove_tile(edit hidden, taken)
  }

  Position { hand: dealt, hidden, turns: [], ends: none, to_move: opener }
}

fn remove_tile(edit tiles: List<Tile>, tile: Tile) {
  if tiles.find(tile) is some(at) { _ = tiles.remove(at) }
}

pub fn Position.tiles_left(self, seat: Seat) -> Int { left_with(@turns, seat) }

pub fn Position.place_of(self, tile: Tile) -> Place {
  claim match result {
    :in_hand => @hand.has(tile)
    :hidden => @hidden.has(tile)
    :played(at) => 0 <= at < @turns.size and @turns[at].tile() == tile
  }

  if @turns.find_where(turn => turn.tile() == tile) is some(at) { return :played(at) }
  if @hand.has(tile) { :in_hand } else { :hidden }
}

pub fn Position.ending(self) -> Ending? {
  for seat in Seat.all {
    if @tiles_left(seat) == 0 { return :went_out(seat) }
  }

  if @turns.size < 4 { return none }
  if @turns[@turns.size - 4..].all(turn => turn.act is :passed(_)) { :blocked } else { none }
}

pub fn Position.refusal(self, move: Move) -> Refusal? {
  if @ending() is not none { return :hand_is_over }
  :play(laid) = move else return if @ends is none { :opening_pass } else { none }

  tile = laid.tile()
  if not @hand.has(tile) and not @hidden.has(tile) { return :already_played }
  if @to_move == :south and not @hand.has(tile) { return :not_in_hand }
  if @to_move != :south and not @hidden.has(tile) { return :in_hand }
  if @ends is some(ends) and not ends.has(laid.inner) { return :does_not_fit }
  none
}

// Every play that the seat to move might make, as far as South can see. An opening tile is the same
// play either way round, so it's listed once.
pub fn Position.plays(self) -> List<Laid> {
  var plays = List<Laid>()
  for tile in full_set() {
    plays.push(Laid { inner: tile.high, outer: tile.low })
    if @ends is not none and not tile.is_double() {
      plays.push(Laid { inner: tile.low, outer: tile.high })
    }
  }

  plays.filter(laid => @refusal(:play(laid)) is none)
}

pub fn Position.is_same_play(self, one: Laid, other: Laid) -> Bool {
  // Two legal plays are the same exactly when they lay the same tile and leave the same numbers
  // open.
  claim if @refusal(:play(one)) is none and @refusal(:play(other)) is none {
    left_open = ends_after(@ends, other)
    result
      == (one.tile() == other.tile()
        and shows(ends_after(@ends, one), left_open.left, left_open.right))
  }

  if @ends is none { one.tile() == other.tile() } else { one == other }
}

pub fn Position.make(edit self, move: Move) fails Refusal {
  claim fails == (old @refusal(move) is not none)
  claim if fails { identical(self, old self) }

  // The move is put down to the seat whose turn it was, and a pass to the ends that were open.
  claim if succeeds {
    @turns.last() is some(turn)
      and @turns == old @turns + [turn]
      and turn.seat == old @to_move
      and match turn.act {
        :passed(ends) => move == :pass and old @ends == ends
        :played(laid) => move == :play(laid)
      }
  }

  // South's hand loses the tile that's played, if it had it, and no other.
  claim if succeeds {
    every tile: Tile {
      @hand.has(tile) == (old @hand.has(tile) and not (move is :play(laid) and laid.tile() == tile))
    }
  }

  // It's then the turn of the seat to the right.
  claim if succeeds { is_seats_after(@to_move, old @to_move, 1) }

  // A pass leaves the ends alone. A play leaves its outer half open, along with the end that it
  // wasn't laid on, or with its own inner half if it opens the hand.
  claim if succeeds {
    match (move, old @ends) {
      (:pass, _) => @ends == old @ends
      (:play(laid), none) => shows(@ends, laid.outer, laid.inner)
      (:play(laid), some(open)) => (open.left == laid.inner
          and shows(@ends, laid.outer, open.right))
        or (open.right == laid.inner and shows(@ends, laid.outer, open.left))
    }
  }

  if @refusal(move) is some(refusal) { fail refusal }
  match move {
    :pass => {
      ends = @ends else panic("a pass is refused until a tile is down")
      @turns.push(Turn { seat: @to_move, act: :passed(ends) })
    }
    :play(laid) => {
      if @to_move == :south {
        remove_tile(edit @hand, laid.tile())
      } else {
        remove_tile(edit @hidden, laid.tile())
      }

      @turns.push(Turn { seat: @to_move, act: :played(laid) })
      @ends = ends_after(@ends, laid)
    }
  }

  @to_move = @to_move.next()
}

spec fn shows(ends: Ends?, one: Pips, other: Pips) -> Bool {
  ends == Ends { left: one, right: other } or ends == Ends { left: other, right: one }
}

pub fn ends_after(before: Ends?, laid: Laid) -> Ends {
  // The number that the tile is laid on gives way to its other half, and the far end stays.
  claim if before is some(open) and open.has(laid.inner) {
    result.has(laid.outer)
      and result.left + result.right == open.left + open.right - laid.inner + laid.outer
  }

  ends = before else return Ends { left: laid.inner, right: laid.outer }
  if ends.right == laid.inner {
    Ends { ..ends, right: laid.outer }
  } else {
    Ends { ..ends, left: laid.outer }
  }
}
