import ./games { after, east_is_cornered, nines, play_out }

fn odds_after(moves: Str) -> Odds {
  Odds.from(Chart(after(nines, moves))) else panic("no deal fits")
}

fn percents(odds: Odds, tile: Tile) -> List<Int> {
  Holder.all.map(holder => odds.holds(holder, tile).percent())
}

test "at the start there are 45! / (10! 10! 10! 15!) deals" {
  expect odds_after("").deals == i128(3_190_187_286) * 183_579_396 * 3_268_760
  expect percents(odds_after(""), Tile(4, 2)) == [22, 22, 22, 33]
}

test "a pass moves the odds of every tile" {
  // East has 10 of the 36 tiles with no five. The other three split the rest 10 to 10 to 15.
  expect percents(odds_after("95 p"), Tile(5, 2)) == [0, 29, 29, 43]
  expect percents(odds_after("95 p"), Tile(4, 2)) == [28, 21, 21, 31]
}

test "a tile that has been counted into a hand is certain" {
  expect percents(odds_after(east_is_cornered), Tile(3, 1)) == [100, 0, 0, 0]
}

// Counts the deals tile by tile, keeping the number of ways to reach each size of the three hands.
fn count_slowly(chart: Chart, is_barred: fn(Seat, Tile) -> Bool) -> i128 {
  var ways = Map<List<Int>, i128>()
  ways[others.map(seat => chart.position.tiles_left(seat))] = 1
  for tile in chart.position.hidden {
    var next = copy ways
    for at, seat in others {
      has_passed = chart.passes.any(pass => pass.seat == seat and pass.ends.accept(tile))
      if has_passed or is_barred(seat, tile) { continue }
      for wanted, count in ways {
        if wanted[at] == 0 { continue }
        var fewer = copy wanted
        fewer[at] -= 1
        next.get_or_insert(fewer, 0) += count
      }
    }

    ways = next
  }

  ways.get([0, 0, 0]) else 0
}

test "the counts agree with a slow count" {
  set_time_limit(120s)
  seed = each(0..100)
  game = play_out(u32(seed), lie_percent: seed % 2 * 15)
  chart = Chart(game.positions[max(0, game.positions.size - 1 - seed / 4)])
  deals = count_slowly(chart, (_, _) => false)
  odds = Odds.from(chart) else {
    expect deals == 0 and chart.shortfall() is not none
    return
  }

  expect odds.deals == deals
  for seat in others {
    slow = count_slowly(chart, (it, tile) => it == seat and tile.has(seed % 10))
    expect odds.lacks(seat, tile => tile.has(seed % 10)).deals == slow
  }
}
