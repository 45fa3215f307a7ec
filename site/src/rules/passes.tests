import ./games { after, nines, play_out }
import ./position { Position }

fn flagged(position: Position) -> List<Int> {
  List
    .filled_by(position.turns.size, at => at)
    .filter(at => is_flagged(Showdown(position, Map()), at))
}

test "a play is flagged with each pass that it contradicts" {
  // East passes on 5 twice, and then lays the 3-5 with its 5 outward.
  position = after(nines, "95 p 55 p 93 p 51 p p 35")
  expect passes_contradicted_by(position.turns, 9) == [1, 5]
  expect plays_contradicting(position.turns, 1) == [9]
  expect believed_passes(position.turns).map(pass => pass.at) == [3, 7, 8]
}

test "another seat's play, or an earlier one, contradicts nothing" {
  expect flagged(after(nines, "95 55 p 53 93 p")).is_empty()
}

test "South's false pass is flagged at once" {
  position = after(nines, "95 53 p p 91 p p p p")
  expect flagged(position) == [8]
  expect withheld(Showdown(position, Map()), 8) == [Tile(9, 3)]
}

test "nothing is flagged in an honest hand" (seed: u32) {
  for position in play_out(seed).positions { expect flagged(position).is_empty() }
}

test "a pass names what its player could have played, exactly when their tiles are known" (
  seed: u32,
  seats: List<Seat>,
) {
  game = play_out(seed, lie_percent: 15)
  known = game.turned_up(seats).showdown()
  for at, turn in known.end.turns {
    :passed(ends) = turn.act else continue
    is_known = turn.seat == :south or seats.has(turn.seat) or known.end.tiles_left(turn.seat) == 0
    playable = game.held_by(turn.seat, at).filter(tile => ends.accept(tile))
    expect withheld(known, at) == playable.filter(_ => is_known)
    if is_known { expect is_flagged(known, at) == not playable.is_empty() }
  }
}
