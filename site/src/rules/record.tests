import ./games { east_is_cornered, nines_record, north_and_west_are_short, play_out }
import ./position { Laid }
import ./samples

expect samples.blocked.last_position().ending() == :blocked
expect samples.false_pass.last_position().ending() == :went_out(:west)

test "a pass that's caught out later is still believed when the hand is rewound" {
  expect samples.false_pass.chart_at(7).holders(Tile(8, 7)).has(:west)
  expect not samples.false_pass.chart_at(27).holders(Tile(8, 7)).has(:west)
  expect samples.false_pass.chart_at(28).holders(Tile(8, 7)).has(:west)
}

test "a move that can't be made isn't added" {
  var record = Record { ..samples.blocked, moves: [] }
  for _ in 0..2 { record.add(:play(Laid { inner: 9, outer: 9 })) }

  expect record.moves.size == 1
}

test "a dispute goes when its play is taken back" {
  var record = copy samples.blocked
  while record.moves.size > 25 { record.take_back() }
  expect record.disputes.has(Tile(8, 2))

  record.take_back()
  expect record.disputes.is_empty()
}

test "a damaged record is replayed up to its bad move, and no further" {
  var record = copy samples.blocked
  record.moves.insert(3, :play(Laid { inner: 9, outer: 9 }))
  expect record.last_position() == samples.blocked.position_at(3)
}

// Numbers the moves from 1, as the page does.
fn doubted_moves(moves: Str) -> List<Int> {
  record = nines_record(moves)
  doubted = record.doubted_turns()
  List.filled_by(record.moves.size, at => at + 1).filter(move => doubted.has(move - 1))
}

test "the move that brings on a shortfall is doubted, and the others around it aren't" {
  expect doubted_moves("").is_empty() and doubted_moves("{east_is_cornered} 43").is_empty()

  // West lays one of the ten tiles that East must have. Then South plays, East passes again, and
  // North and West pass too.
  expect doubted_moves("{east_is_cornered} 43 32") == [2, 6, 10, 14, 16]
  expect doubted_moves("{east_is_cornered} 43 32 92 p p p") == [2, 6, 10, 14, 16, 18]
}

test "question marks stay once a play has shown which pass was false" {
  expect doubted_moves("{east_is_cornered} 43 32 92 24") == [2, 6, 10, 14, 16]
}

test "a play that brings on a shortfall is doubted, though its passes already were" {
  record = north_and_west_are_short()

  // Two players were short between them, and the last play leaves one of them short alone.
  expect record.chart_at(29).shortfalls().map(it => it.group) == [Group { north: true, west: true }]
  expect record.chart_at(30).shortfalls().map(it => it.group) == [Group { west: true }]
  expect record.doubted_turns().has(29)
}

test "a known player's seat has the hand that they would enter, whoever else is known" (
  seed: u32,
  seats: List<Seat>,
) {
  game = play_out(seed, lie_percent: 10)
  record = game.turned_up(seats)
  for player in Seat.all {
    has_gone_out = game.held_by(player, game.moves.size).is_empty()
    if player == :south or seats.has(player) or has_gone_out {
      expect record.seen_from(player) == game.entered_by(player)
    } else {
      expect record.seen_from(player) is none
    }
  }
}

expect samples.false_pass.seen_from(:west)?.names == ["Lázaro", "Yamilé", "Eliades", "Celia"]
