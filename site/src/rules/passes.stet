// Which passes can be believed, and which have been caught out.
import ./position { Ends, Position, Turn }
import ./seat { Seat }
import ./tile { Tile }

// `at` is the pass's place among the turns.
pub data Pass { at: Int, seat: Seat, ends: Ends }

// The rule that the claims below are about: a seat passed, and later laid a tile that shows one of
// the numbers that were open.
pub spec fn is_contradiction(turns: [Turn], pass: Int, play: Int) -> Bool {
  0 <= pass < play < turns.size
    and turns[pass].seat == turns[play].seat
    and turns[pass].act is :passed(ends)
    and turns[play].act is :played(laid)
    and (laid.inner == ends.left
      or laid.inner == ends.right
      or laid.outer == ends.left
      or laid.outer == ends.right)
}

fn contradicts(play: Turn, pass: Turn) -> Bool {
  play.seat == pass.seat
    and pass.act is :passed(ends)
    and play.tile() is some(tile)
    and ends.accept(tile)
}

// Lists the earlier passes that the turn at `play` shows to have been false.
pub fn passes_contradicted_by(turns: [Turn], play: Int) -> List<Int> {
  require 0 <= play < turns.size
  claim every pass: Int { result.has(pass) == is_contradiction(turns, pass, play) }

  var found = List<Int>()
  for pass in 0..play {
    invariant every at: Int {
      found.has(at) == (at < pass and is_contradiction(turns, at, play))
    }

    if contradicts(turns[play], turns[pass]) { found.push(pass) }
  }

  found
}

// Lists the later plays that show the turn at `pass` to have been false.
pub fn plays_contradicting(turns: [Turn], pass: Int) -> List<Int> {
  require 0 <= pass < turns.size
  claim every play: Int { result.has(play) == is_contradiction(turns, pass, play) }

  var found = List<Int>()
  for play in pass + 1..turns.size {
    if contradicts(turns[play], turns[pass]) { found.push(play) }
  }

  found
}

// Lists the passes that no play has contradicted. A pass that has been caught out says nothing
// about either of its numbers.
pub fn believed_passes(turns: [Turn]) -> List<Pass> {
  claim every pass: Pass { result.has(pass) == is_believed(turns, pass) }

  var found = List<Pass>()
  for at, turn in turns {
    invariant every pass: Pass {
      found.has(pass) == (pass.at < at and is_believed(turns, pass))
    }

    if turn.act is :passed(ends) and plays_contradicting(turns, at).is_empty() {
      found.push(Pass { at, seat: turn.seat, ends })
    }
  }

  found
}

pub spec fn is_believed(turns: [Turn], pass: Pass) -> Bool {
  0 <= pass.at < turns.size
    and turns[pass.at].seat == pass.seat
    and turns[pass.at].act == :passed(pass.ends)
    and every play in 0..turns.size { not is_contradiction(turns, pass.at, play) }
}

// South's tiles are in view, so a false pass of South's shows without waiting for a play. This
// lists the tiles still in hand that South could have laid in place of the turn at `pass`.
pub fn withheld(position: Position, pass: Int) -> List<Tile> {
  turn = position.turns[pass]
  if turn.seat == :south and turn.act is :passed(ends) {
    return position.hand.filter(tile => ends.accept(tile))
  }

  []
}

pub fn is_flagged(position: Position, at: Int) -> Bool {
  require 0 <= at < position.turns.size

  not passes_contradicted_by(position.turns, at).is_empty()
    or not plays_contradicting(position.turns, at).is_empty()
    or not withheld(position, at).is_empty()
}

// A play that contradicts an earlier pass is flagged along with that pass.
pub proof fn both_are_flagged(position: Position, pass: Int, play: Int) {
  require is_contradiction(position.turns, pass, play)
  claim is_flagged(position, pass) and is_flagged(position, play)
}

// South's pass is flagged while a tile that could have been played is still in hand. Once that tile
// is played, it contradicts the pass.
pub proof fn a_withheld_tile_is_flagged(position: Position, pass: Int, ends: Ends, tile: Tile) {
  require position.turns.get(pass) == Turn { seat: :south, act: :passed(ends) }
  require position.hand.has(tile), tile.has(ends.left) or tile.has(ends.right)
  claim is_flagged(position, pass)
}

// Nobody is accused without a tile to show for it, either on the table or in South's hand.
pub proof fn nobody_is_wrongly_flagged(position: Position, at: Int) {
  require 0 <= at < position.turns.size, is_flagged(position, at)

  spec turns = position.turns
  claim (any other in 0..turns.size {
    is_contradiction(turns, at, other) or is_contradiction(turns, other, at)
  })
    or (turns[at].seat == :south
      and turns[at].act is :passed(ends)
      and any tile in position.hand { ends.accept(tile) })
}
