// A hand as the club wrote it down, which can be rewound to any move.
import json { Json }
import ./chart { Chart, Group }
import ./laws { are_legal, can_follow, is_after, is_replay_of }
import ./position { Dealt, Move, Position }
import ./seat { Seat }
import ./showdown { Misfit, Showdown, TurnedUp }
import ./tile { Tile }

pub data Record {
  title: Text,
  // The players' names are in the order of the seats, and may be blank.
  names: [Text; 4],
  dealt: Dealt,
  opener: Seat,
  moves: List<Move> = [],
  turned_up: TurnedUp = Map(),
  // A tile is laid only once, so it names its play even if earlier moves are corrected.
  disputes: Map<Tile, Text> = Map(),
}

pub Record is Json

pub spec fn Record.is_legal(self) -> Bool { are_legal(@dealt, @opener, @moves) }

// The position after the first `step` moves.
pub fn Record.position_at(self, step: Int) -> Position {
  require 0 <= step <= @moves.size
  claim is_replay_of(result, @dealt, @opener, @moves[..step])

  replay(@dealt, @opener, @moves[..step])
}

pub fn Record.chart_at(self, step: Int) -> Chart {
  require 0 <= step <= @moves.size
  claim is_replay_of(result.position, @dealt, @opener, @moves[..step])

  // Unless the record is damaged, the chart has its first `step` moves, all of them and in order.
  claim if @is_legal() { is_after(result.position, @dealt, @opener, @moves[..step]) }

  Chart(@position_at(step))
}

pub fn Record.last_position(self) -> Position {
  claim is_replay_of(result, @dealt, @opener, @moves)

  @position_at(@moves.size)
}

// The page saves only legal moves, but the browser's storage can be changed from outside it.
pub fn Record.is_damaged(self) -> Bool {
  claim result == not @is_legal()

  @last_position().turns.size < @moves.size
}

// The moment just before each disputed play.
pub fn Record.disputed_steps(self) -> List<Int> {
  var steps = List<Int>()
  for at, turn in @last_position().turns {
    if turn.tile() is some(tile) and @disputes.has(tile) { steps.push(at) }
  }

  steps
}

// The turns that can't all be right: each move that brings on a shortfall, and the passes behind
// it.
pub fn Record.doubted_turns(self) -> Set<Int> {
  var doubted = Set<Int>(), before = List<Group>()
  for at in 0..@moves.size {
    after = @chart_at(at + 1)
    short = after.shortfalls().map(tally => tally.group)
    if short.any(group => not before.has(group)) { doubted.add(at) }
    for pass in after.doubted_passes() { doubted.add(pass.at) }

    before = short
  }

  doubted
}

// A finished hand opens at its first dispute, and any other at its end, ready for the next move.
pub fn Record.first_step(self) -> Int {
  position = @last_position()
  if position.ending() is none { position.turns.size } else { @disputed_steps().first() else 0 }
}

// Stops at a move that can't be made, which only a damaged record has.
fn replay(dealt: Dealt, opener: Seat, moves: [Move]) -> Position {
  claim is_replay_of(result, dealt, opener, moves)

  var position = Position(dealt, opener)
  for at, move in moves {
    // The position has just the moves so far.
    invariant is_after(position, dealt, opener, moves[..at])

    // None of the moves so far was refused.
    invariant are_legal(dealt, opener, moves[..at])

    proof laws.only_illegal_moves_are_refused(position, dealt, opener, moves[..at], move)
    position.make(move) catch _ { break }
  }

  position
}

pub fn Record.add(edit self, move: Move) {
  claim identical(self, Record { ..old self, moves: @moves })

  // No move is put where a replay wouldn't reach it, even in a damaged record.
  claim @moves == old @moves or @is_legal()

  // A legal move goes on the end, and any other is left out.
  claim if old @is_legal() {
    @is_legal()
      and if can_follow(@dealt, @opener, old @moves, move) {
        @moves == old @moves + [move]
      } else {
        @moves == old @moves
      }
  }

  if @is_damaged() { return }
  position = @last_position()
  proof laws.only_illegal_moves_are_refused(position, @dealt, @opener, @moves, move)
  if position.refusal(move) is none { @moves.push(move) }
}

pub fn Record.take_back(edit self) {
  claim @moves == (old @moves)[..max(old @moves.size - 1, 0)]
  claim if old @is_legal() { @is_legal() }

  // Nothing else goes with the move, apart from its own dispute.
  claim identical(self, Record { ..old self, moves: @moves, disputes: @disputes })
  claim every tile, note in old @disputes {
    @disputes.get(tile) == note or (old @moves.last() is some(:play(laid)) and laid.tile() == tile)
  }

  if @moves.pop() is some(:play(laid)) { _ = @disputes.swap_remove(laid.tile()) }
}

// Takes on those of the disputes whose plays are in this hand.
pub fn Record.adopt_disputes(edit self, disputes: Map<Tile, Text>) {
  position = @last_position()
  for tile, note in disputes {
    if position.place_of(tile) is :played(_) { @disputes[tile] = note }
  }
}

// The written notes that a later version of this hand no longer has a dispute for.
pub fn Record.notes_dropped_by(self, later: Record) -> List<Text> {
  claim every tile, note in @disputes {
    note.is_blank() or later.disputes.has(tile) or result.has(note)
  }

  dropped = @disputes.keys().filter(tile => not later.disputes.has(tile))
  dropped.map(tile => @disputes[tile]).filter(note => not note.is_blank())
}

pub fn Record.showdown(self) -> Showdown { Showdown(@last_position(), @turned_up) }

// Enters what a player had left, in place of anything that was entered for them before.
pub fn Record.turn_up(edit self, seat: Seat, tiles: [Tile]) fails Misfit {
  claim identical(self, Record { ..old self, turned_up: @turned_up })
  claim if (old self).last_position() returns end {
    succeeds == showdown.fits(end, old @turned_up, seat, tiles)
  }

  // The player's tiles are entered whole or not at all, and nobody else's are touched.
  claim if fails {
    identical(self, old self)
  } else {
    @turned_up.get(seat) is some(entered) and is_permutation(entered, tiles)
  }

  claim every other: Seat {
    other == seat or @turned_up.get(other) == (old @turned_up).get(other)
  }

  if showdown.misfit(@last_position(), @turned_up, seat, tiles) is some(misfit) { fail misfit }
  @turned_up[seat] = tiles.sorted()
}

// The players whose saved tiles don't fit, which only a damaged record has.
pub fn Record.misfits(self) -> List<Seat> {
  claim if @last_position() returns end {
    every seat, tiles in @turned_up {
      result.has(seat) == not showdown.fits(end, @turned_up, seat, tiles)
    }
  }

  fitting = @showdown().turned_up
  Seat.all.filter(seat => @turned_up.has(seat) and not fitting.has(seat))
}

// After a change to the moves or the deal, clears just the players whose tiles no longer fit.
pub fn Record.clear_misfits(edit self) {
  claim identical(self, Record { ..old self, turned_up: @turned_up })
  claim if (old self).last_position() returns end {
    every seat, tiles in old @turned_up {
      if showdown.fits(end, old @turned_up, seat, tiles) {
        @turned_up.get(seat) == tiles
      } else {
        not @turned_up.has(seat)
      }
    }
  }

  @turned_up = @showdown().turned_up
}

// The turned-up tiles that a later version of this hand no longer has.
pub fn Record.tiles_dropped_by(self, later: Record) -> TurnedUp {
  claim every seat, tiles in @turned_up {
    (later.turned_up.get(seat) == tiles) != (result.get(seat) == tiles)
  }

  var dropped = copy @turned_up
  dropped.retain((seat, tiles) => later.turned_up.get(seat) != tiles)
  dropped
}

// The hand as it would be entered with this player as South, if their tiles are known. It has
// nobody's turned-up tiles, so nothing that's worked out from it can lean on them.
pub fn Record.seen_from(self, viewer: Seat) -> Record? {
  claim (result is not none) == @showdown().knows(viewer)
  claim if result is some(seen) {
    seen.moves == @moves
      and seen.opener == @opener.seen_from(viewer)
      and @showdown().held_by(viewer, 0) == seen.dealt
      and seen.turned_up.is_empty()
  }

  // Every move is legal from there too, so the replay never stops early.
  claim if result is some(seen) and @is_legal() { seen.is_legal() }

  known = @showdown()
  dealt = try known.held_by(viewer, 0)
  proof if @is_legal() {
    showdown.each_play_is_from_its_own_deal(known, viewer, dealt)
    laws.rotating_keeps_moves_legal(
      @dealt,
      @opener,
      @moves,
      viewer,
      dealt,
      @opener.seen_from(viewer),
    )
  }

  var names = copy @names
  for player in Seat.all { names[Int(player.seen_from(viewer))] = @names[Int(player)] }

  Record { ..self, names, dealt, opener: @opener.seen_from(viewer), turned_up: Map() }
}

// Whatever is entered for the other players, a seat has the same chart at every step.
pub proof fn only_own_tiles_count(one: Record, other: Record, viewer: Seat, step: Int) {
  require one.dealt == other.dealt, one.opener == other.opener, one.moves == other.moves
  require one.turned_up.get(viewer) == other.turned_up.get(viewer)
  require 0 <= step <= one.moves.size
  claim if one.showdown() returns _ and other.showdown() returns _ {
    if one.seen_from(viewer) returns some(ours) and other.seen_from(viewer) returns some(theirs) {
      if ours.chart_at(step) returns our_chart and theirs.chart_at(step) returns their_chart {
        our_chart == their_chart
      }
    }
  }

  if one.showdown() returns ours and other.showdown() returns theirs {
    if ours.left_with(viewer) is some(our_left) and theirs.left_with(viewer) is some(their_left) {
      prove identical(ours.held_by(viewer, 0), theirs.held_by(viewer, 0))
    }
  }
}

// Two hands that begin alike have the same chart until they part, however they go on.
pub proof fn no_hindsight(one: Record, other: Record, step: Int) {
  require one.dealt == other.dealt, one.opener == other.opener
  require 0 <= step <= min(one.moves.size, other.moves.size)
  require one.moves[..step] == other.moves[..step]
  claim if one.chart_at(step) returns ours and other.chart_at(step) returns theirs {
    ours == theirs
  }
}
