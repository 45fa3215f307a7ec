import ./games { nines_record, play_out, tiles, turned_up }
import ./record { Record }
import ./samples
import ./seat { others }
import ./tile { full_set }

fn refusal(record: Record, seat: Seat, typed: Str) -> Misfit? {
  misfit(record.last_position(), record.turned_up, seat, tiles(typed))
}

test "tiles that can't be a player's are refused, with the reason" {
  record = turned_up(samples.blocked, west: "53")
  expect refusal(record, :east, "00 22 33") == :wrong_count(3, 4)
  expect refusal(record, :east, "00 22 33 60 21") == :wrong_count(5, 4)
  expect refusal(record, :east, "") == :wrong_count(0, 4)
  expect refusal(record, :east, "00 22 33 99") == :played(Tile(9, 9))
  expect refusal(record, :east, "00 44 33 60") == :souths(Tile(4, 4))
  expect refusal(record, :east, "06 22 33 60") == :repeated(Tile(6, 0))
  expect refusal(record, :north, "41 53") == :given_to(Tile(5, 3), :west)
  expect refusal(record, :east, "00 22 33 60") is none and refusal(record, :west, "53") is none
}

test "nothing fits South, a player who went out, or a hand that isn't over" {
  expect refusal(samples.blocked, :south, "30 44") == :already_known
  expect refusal(samples.false_pass, :west, "") == :already_known
  expect refusal(nines_record("95 p p p"), :east, "00 10 11 20 21 22 30 31 32 33") == :not_over
}

test "South's tiles are known from the start, and so are those of whoever went out" {
  expect nines_record("").showdown().missing() == [:east, :north, :west]
  expect samples.blocked.showdown().left_with(:south) == tiles("30 44")
  expect samples.false_pass.showdown().missing() == [:east, :north]
  expect turned_up(samples.blocked, west: "53").showdown().missing() == [:east, :north]
}

test "saved tiles that don't fit aren't known, and cost nobody else theirs" {
  var record = turned_up(samples.blocked, east: "00 22 33 60", west: "53")
  record.turned_up[:north] = tiles(each("41", "41 99", "41 41", "41 44"))
  expect record.showdown().missing() == [:north] and record.misfits() == [:north]

  record.turned_up[:north] = tiles("41 53")
  expect record.showdown().missing() == [:north, :west]
}

test "a hand is scored as the table would score it, from the tiles that were really left" (
  seed: u32,
  lie_percent: u8,
) {
  game = play_out(seed, lie_percent: Int(lie_percent) % 30)
  held = Seat.all.map(seat => game.held_by(seat, game.moves.size))
  pips = held.map(left => left.sum(tile => tile.high + tile.low))
  out = [0, 1, 2, 3].filter(at => held[at].is_empty())
  best = if out.is_empty() { [0, 1, 2, 3].filter(at => pips[at] == pips.min()) } else { out }

  outcome = game.turned_up().showdown().outcome() else panic("all four are known")
  expect outcome.pips[..] == pips[..]
  side = best[0] % 2
  expect outcome.win.map(win => (Int(win.winner) % 2, win.points))
    == if best.all(at => at % 2 == side) {
      some((side, pips[1 - side] + pips[3 - side]))
    } else {
      none
    }
}

test "a tile's real holder is the one who was dealt it, if that can be known" (
  seed: u32,
  seats: List<Seat>,
) {
  game = play_out(seed, lie_percent: 10)
  known = game.turned_up(each(seats, others)).showdown()
  for tile in full_set() {
    expect known.real_holder(tile) == match game.owners.get(tile) {
      some(owner) if known.knows(owner) or not known.end.hidden.has(tile) => :player(owner)
      none if known.missing().is_empty() => :asleep
      else => RealHolder.not_known
    }
  }
}
