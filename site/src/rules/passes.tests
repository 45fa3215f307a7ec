import ./games { after, nines, play_out }

fn flagged(position: Position) -> List<Int> {
  List.filled_by(position.turns.size, at => at).filter(at => is_flagged(position, at))
}

test "a play is flagged with each pass that it contradicts" {
  // East passes on 5 twice, and then lays the 3-5 with its 5 outward.
  position = after(nines, "95 p 55 p 93 p 51 p p 35")
  expect passes_contradicted_by(position.turns, 9) == [1, 5]
  expect plays_contradicting(position.turns, 1) == [9]
  expect believed_passes(position.turns).map(pass => pass.at) == [3, 7, 8]
}

test "another seat's play, or an earlier one, contradicts nothing" {
  expect flagged(after(nines, "95 55 p 53 93 p")).is_empty()
}

test "South's false pass is flagged at once" {
  position = after(nines, "95 53 p p 91 p p p p")
  expect flagged(position) == [8]
  expect withheld(position, 8) == [Tile(9, 3)]
}

test "nothing is flagged in an honest hand" (seed: u32) {
  for position in play_out(seed).positions { expect flagged(position).is_empty() }
}
