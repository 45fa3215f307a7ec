import ./position { Laid }
import ./samples

expect samples.blocked.last_position().ending() == :blocked
expect samples.false_pass.last_position().ending() == :went_out(:west)

test "a pass that's caught out later is still believed when the hand is rewound" {
  expect samples.false_pass.chart_at(7).holders(Tile(8, 7)).has(:west)
  expect not samples.false_pass.chart_at(27).holders(Tile(8, 7)).has(:west)
  expect samples.false_pass.chart_at(28).holders(Tile(8, 7)).has(:west)
}

test "a move that can't be made isn't added" {
  var record = Record { ..samples.blocked, moves: [] }
  for _ in 0..2 { record.add(:play(Laid { inner: 9, outer: 9 })) }

  expect record.moves.size == 1
}

test "a dispute goes when its play is taken back" {
  var record = copy samples.blocked
  while record.moves.size > 25 { record.take_back() }
  expect record.disputes.has(Tile(8, 2))

  record.take_back()
  expect record.disputes.is_empty()
}

test "a damaged record is replayed up to its bad move, and no further" {
  var record = copy samples.blocked
  record.moves.insert(3, :play(Laid { inner: 9, outer: 9 }))
  expect record.last_position() == samples.blocked.position_at(3)
}
