// The rules of play, stated of a bare list of moves. Only claims use these, and they call none of
// the code that judges a move, so that one slip can't change both.
import ./position { Move, Position, Turn, is_seats_after }
import ./seat { Seat }
import ./tile { Pips, Tile }

// Each of these moves could have been made in its turn.
pub spec fn are_legal(dealt: [Tile], opener: Seat, moves: [Move]) -> Bool {
  every at in 0..moves.size { can_follow(dealt, opener, moves[..at], moves[at]) }
}

pub spec fn can_follow(dealt: [Tile], opener: Seat, moves: [Move], next: Move) -> Bool {
  if is_over(opener, moves) { return false }
  :play(laid) = next else return moves.size > 0

  not is_down(moves, laid.tile())
    and dealt.has(laid.tile()) == is_seats_after(:south, opener, moves.size)
    and (moves.size == 0 or times_open(moves, laid.inner) > 0)
}

spec fn is_over(opener: Seat, moves: [Move]) -> Bool {
  (any seat: Seat { plays_by(seat, opener, moves) == 10 })
    or (moves.size >= 4 and every at in moves.size - 4..moves.size { moves[at] == :pass })
}

spec fn plays_by(seat: Seat, opener: Seat, moves: [Move]) -> Int {
  last = moves.last() else return 0
  plays_by(seat, opener, moves[..moves.size - 1])
    + Int(last != :pass and is_seats_after(seat, opener, moves.size - 1))
}

spec fn is_down(moves: [Move], tile: Tile) -> Bool {
  moves.count(move => move is :play(laid) and laid.tile() == tile) > 0
}

spec fn times_open(moves: [Move], pips: Pips) -> Int {
  2 * Int(moves.first() is some(:play(opening)) and opening.inner == pips)
    + moves.count(move => move is :play(laid) and laid.outer == pips)
    - moves.count(move => move is :play(laid) and laid.inner == pips)
}

// The position has these moves, all of them and in order. The first was the opener's, and South
// holds what's left of the deal. Position's own claims settle the rest of it.
pub spec fn is_after(position: Position, dealt: [Tile], opener: Seat, moves: [Move]) -> Bool {
  position.turns.size == moves.size
    and (every at in 0..moves.size { position.turns[at].is_of(moves[at]) })
    and is_seats_after(position.to_move, opener, moves.size)
    and every tile: Tile {
      position.hand.has(tile) == (dealt.has(tile) and not is_down(moves, tile))
    }
}

// The position is after all of these moves, or else just before the first one that's illegal.
pub spec fn is_replay_of(position: Position, dealt: [Tile], opener: Seat, moves: [Move]) -> Bool {
  made = position.turns.size
  made <= moves.size
    and is_after(position, dealt, opener, moves[..made])
    and are_legal(dealt, opener, moves[..made])
    and (made == moves.size or not can_follow(dealt, opener, moves[..made], moves[made]))
}

// A move is refused if it breaks the rules of play, and only then. So contradicting a pass never
// gets a play refused.
pub proof fn only_illegal_moves_are_refused(
  position: Position,
  dealt: [Tile],
  opener: Seat,
  moves: [Move],
  next: Move,
) {
  require is_after(position, dealt, opener, moves)
  claim (position.refusal(next) is none) == can_follow(dealt, opener, moves, next)
  claim (position.ending() is not none) == is_over(opener, moves)

  counts_agree(position.turns, opener, moves)
}

proof fn counts_agree(turns: [Turn], opener: Seat, moves: [Move]) {
  require turns.size == moves.size
  require every at in 0..moves.size {
    turns[at].is_of(moves[at]) and is_seats_after(turns[at].seat, opener, at)
  }

  claim every seat: Seat {
    plays_by(seat, opener, moves) == turns.count(turn => turn.is_play_by(seat))
  }

  claim every tile: Tile {
    is_down(moves, tile) == (turns.count(turn => turn.tile() == tile) > 0)
  }

  claim every pips: Pips {
    moves.count(move => move is :play(laid) and laid.outer == pips)
      == turns.count(turn => turn.act is :played(laid) and laid.outer == pips)
  }

  claim every pips: Pips {
    moves.count(move => move is :play(laid) and laid.inner == pips)
      == turns.count(turn => turn.act is :played(laid) and laid.inner == pips)
  }

  if moves.size > 0 {
    counts_agree(turns[..turns.size - 1], opener, moves[..moves.size - 1])
  }
}

// The same moves are legal with the table rotated to put `viewer` in the south, so long as `theirs`
// has the tiles that the viewer played, and none that anyone else did.
pub proof fn rotating_keeps_moves_legal(
  dealt: [Tile],
  opener: Seat,
  moves: [Move],
  viewer: Seat,
  theirs: [Tile],
  rotated_opener: Seat,
) {
  require are_legal(dealt, opener, moves), is_seats_after(opener, viewer, Int(rotated_opener))
  require every at in 0..moves.size {
    if moves[at] is :play(laid) {
      theirs.has(laid.tile()) == is_seats_after(viewer, opener, at)
    }
  }

  claim are_legal(theirs, rotated_opener, moves)

  prove every at in 0..moves.size { not is_over(rotated_opener, moves[..at]) } by {
    rotating_keeps_counts(opener, moves[..at], viewer, rotated_opener)
  }
}

proof fn rotating_keeps_counts(opener: Seat, moves: [Move], viewer: Seat, rotated_opener: Seat) {
  require is_seats_after(opener, viewer, Int(rotated_opener))
  claim every seat: Seat {
    plays_by(seat, rotated_opener, moves) == plays_by(seat.player_for(viewer), opener, moves)
  }

  if moves.size > 0 {
    rotating_keeps_counts(opener, moves[..moves.size - 1], viewer, rotated_opener)
  }
}
