// Which passes can be believed, and which have been caught out.
import ./position { Ends, Turn }
import ./seat { Seat }
import ./showdown { Showdown }
import ./tile { Tile }

// `at` is the pass's place among the turns.
pub data Pass { at: Int, seat: Seat, ends: Ends }

// The rule that the claims below are about: a seat passed, and later laid a tile that shows one of
// the numbers that were open.
pub spec fn is_contradiction(turns: [Turn], pass: Int, play: Int) -> Bool {
  0 <= pass < play < turns.size
    and turns[pass].seat == turns[play].seat
    and turns[pass].act is :passed(ends)
    and turns[play].act is :played(laid)
    and (laid.inner == ends.left
      or laid.inner == ends.right
      or laid.outer == ends.left
      or laid.outer == ends.right)
}

fn contradicts(play: Turn, pass: Turn) -> Bool {
  play.seat == pass.seat
    and pass.act is :passed(ends)
    and play.tile() is some(tile)
    and ends.accept(tile)
}

// Lists the earlier passes that the turn at `play` shows to have been false.
pub fn passes_contradicted_by(turns: [Turn], play: Int) -> List<Int> {
  require 0 <= play < turns.size
  claim every pass: Int { result.has(pass) == is_contradiction(turns, pass, play) }

  var found = List<Int>()
  for pass in 0..play {
    invariant every at: Int {
      found.has(at) == (at < pass and is_contradiction(turns, at, play))
    }

    if contradicts(turns[play], turns[pass]) { found.push(pass) }
  }

  found
}

// Lists the later plays that show the turn at `pass` to have been false.
pub fn plays_contradicting(turns: [Turn], pass: Int) -> List<Int> {
  require 0 <= pass < turns.size
  claim every play: Int { result.has(play) == is_contradiction(turns, pass, play) }

  var found = List<Int>()
  for play in pass + 1..turns.size {
    if contradicts(turns[play], turns[pass]) { found.push(play) }
  }

  found
}

// Lists the passes that no play has contradicted. A pass that has been caught out says nothing
// about either of its numbers.
pub fn believed_passes(turns: [Turn]) -> List<Pass> {
  claim every pass: Pass { result.has(pass) == is_believed(turns, pass) }

  var found = List<Pass>()
  for at, turn in turns {
    invariant every pass: Pass {
      found.has(pass) == (pass.at < at and is_believed(turns, pass))
    }

    if turn.act is :passed(ends) and plays_contradicting(turns, at).is_empty() {
      found.push(Pass { at, seat: turn.seat, ends })
    }
  }

  found
}

pub spec fn is_believed(turns: [Turn], pass: Pass) -> Bool {
  0 <= pass.at < turns.size
    and turns[pass.at].seat == pass.seat
    and turns[pass.at].act == :passed(pass.ends)
    and every play in 0..turns.size { not is_contradiction(turns, pass.at, play) }
}

// A false pass by a player whose tiles are known shows without waiting for a play. This lists the
// tiles that they could have laid in place of the turn at `pass`.
pub fn withheld(known: Showdown, pass: Int) -> List<Tile> {
  require 0 <= pass < known.end.turns.size

  // They're the tiles with an open number that the player had left, or went on to play.
  spec turns = known.end.turns
  claim every tile: Tile {
    result.has(tile)
      == (turns[pass].act is :passed(ends)
        and (tile.has(ends.left) or tile.has(ends.right))
        and known.left_with(turns[pass].seat) is some(left)
        and (left.has(tile) or any play in pass + 1..turns.size {
          turns[play].seat == turns[pass].seat and turns[play].tile() == tile
        }))
  }

  turn = known.end.turns[pass]
  :passed(ends) = turn.act else return []
  held = known.held_by(turn.seat, pass) else return []
  held.filter(tile => ends.accept(tile))
}

pub fn is_flagged(known: Showdown, at: Int) -> Bool {
  require 0 <= at < known.end.turns.size

  not passes_contradicted_by(known.end.turns, at).is_empty()
    or not plays_contradicting(known.end.turns, at).is_empty()
    or not withheld(known, at).is_empty()
}

// A play that contradicts an earlier pass is flagged along with that pass.
pub proof fn both_are_flagged(known: Showdown, pass: Int, play: Int) {
  require is_contradiction(known.end.turns, pass, play)
  claim is_flagged(known, pass) and is_flagged(known, play)
}

// A pass is flagged if its player is known to have been left with a tile that could have been
// played. A tile that was played later contradicts the pass.
pub proof fn a_withheld_tile_is_flagged(known: Showdown, pass: Pass, tile: Tile) {
  require known.end.turns.get(pass.at) == Turn { seat: pass.seat, act: :passed(pass.ends) }
  require (pass.seat == :south and known.end.hand.has(tile))
    or (known.turned_up.get(pass.seat) is some(left) and left.has(tile))
  require tile.has(pass.ends.left) or tile.has(pass.ends.right)
  claim is_flagged(known, pass.at)
}

// Nobody is accused without a tile to show for it, on the table or among those that they had left.
pub proof fn nobody_is_wrongly_flagged(known: Showdown, at: Int) {
  require 0 <= at < known.end.turns.size, is_flagged(known, at)

  spec turns = known.end.turns
  spec left = if turns[at].seat == :south {
    known.end.hand
  } else {
    known.turned_up.get(turns[at].seat) else []
  }

  claim (any other in 0..turns.size {
    is_contradiction(turns, at, other) or is_contradiction(turns, other, at)
  }) or (turns[at].act is :passed(ends) and any tile in left { ends.accept(tile) })
}
