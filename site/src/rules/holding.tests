import ./games { after, east_is_cornered, nines, north_is_doubted, omaras_choice, play_out }
import ./position { Position }
import ./samples
import ./seat { others }

fn holdings(position: Position) -> List<Holding> {
  Seat.all.map(seat => holding(Chart(position), seat))
}

const caridads = "30 32 40 44 55 66 82 94 97 99"

test "at the deal, a hidden hand could be anything from the lightest ten to the heaviest" {
  anything = Holding.between(32, 143, 88)
  expect holdings(after(caridads, "")) == [:exactly(99), anything, anything, anything]
}

test "a pass narrows its player's range, and moves the others' averages" {
  expect holdings(after(caridads, "99 91 11 17 94 p"))
    == [:exactly(68), :between(31, 123, 76), :between(30, 131, 82), :between(30, 131, 82)]
}

test "a hand that has been counted is one number" {
  expect holdings(samples.blocked.position_at(24))
    == [:exactly(30), :exactly(60), :between(17, 59, 38), :between(17, 59, 38)]
  expect holdings(samples.blocked.last_position())
    == [:exactly(11), :exactly(16), :between(8, 11, 9), :between(3, 8, 7)]
}

test "a range leaves out a hand that would leave another player short" {
  chart = Chart(omaras_choice().last_position())
  expect holdings(chart.position)
    == [:exactly(22), :between(6, 29, 21), :between(13, 19, 15), :between(7, 23, 14)]

  // North needs one of these.
  expect chart.could_hold(:east, [Tile(0, 0)]) and chart.could_hold(:east, [Tile(3, 0)])
  expect not chart.could_hold(:east, [Tile(0, 0), Tile(3, 0)])
}

test "whoever has gone out holds nothing" {
  expect holdings(samples.false_pass.last_position()) is [:exactly(6), _, _, :exactly(0)]
}

test "while the passes can't all be true, only South's pips are known" {
  expect holdings(after(nines, east_is_cornered.replace("94", "93")))
    == [:exactly(75), :not_known, :not_known, :not_known]
  expect holding(north_is_doubted().chart_at(13), :north) == :not_known
  expect holding(north_is_doubted().chart_at(14), :north) is :between(_, _, _)
}

test "whoever has gone out holds nothing, even while the passes can't all be true" {
  chart = Chart(play_out(18, lie_percent: 25).record().last_position())
  some(:went_out(out)) = chart.position.ending() else panic("nobody went out")
  expect out != :south and chart.shortfall() is not none
  for seat in others {
    expect holding(chart, seat) == if seat == out { Holding.exactly(0) } else { :not_known }
  }
}

test "in an honest hand, what each player really holds is in range" (seed: u32) {
  game = play_out(seed)
  step = game.moves.size - min(seed % 16, game.moves.size)
  for seat in Seat.all {
    real = game.held_by(seat, step).sum(tile => Int(tile.high) + tile.low)
    expect match holding(Chart(game.positions[step]), seat) {
      :exactly(pips) => real == pips
      :between(fewest, most, average) => fewest <= real <= most and fewest <= average <= most
      :not_known => false
    }
  }
}

// The deals that have got this far, and the pips that they give one seat.
data Ways { deals: i128, total: i128, fewest: Int, most: Int }

fn Ways.with_pips(self, pips: Int) -> Ways {
  Ways { deals: @deals, total: @total + @deals * pips, fewest: @fewest + pips, most: @most + pips }
}

fn Ways.join(edit self, other: Ways) {
  (@deals, @total) = (@deals + other.deals, @total + other.total)
  (@fewest, @most) = (min(@fewest, other.fewest), max(@most, other.most))
}

// Deals the tiles one at a time in every way, by how many each of the three hands still wants.
fn deal_slowly(chart: Chart, counted: Seat) -> Ways? {
  var ways = Map<List<Int>, Ways>()
  ways[others.map(seat => chart.position.tiles_left(seat))] = Ways {
    deals: 1,
    total: 0,
    fewest: 0,
    most: 0,
  }

  for tile in chart.position.hidden {
    var next = copy ways
    for at, seat in others {
      if chart.passes.any(pass => pass.seat == seat and pass.ends.accept(tile)) { continue }
      for wanted, so_far in ways {
        if wanted[at] == 0 { continue }
        var fewer = copy wanted
        fewer[at] -= 1
        dealt = so_far.with_pips(if seat == counted { Int(tile.high) + tile.low } else { 0 })
        if edit next.get(fewer) is some(known) { known.join(dealt) } else { next[fewer] = dealt }
      }
    }

    ways = next
  }

  ways.get([0, 0, 0])
}

fn holding_slowly(chart: Chart, seat: Seat) -> Holding {
  if chart.position.tiles_left(seat) == 0 { return :exactly(0) }
  ways = deal_slowly(chart, seat) else return :not_known
  if ways.fewest == ways.most { return :exactly(ways.most) }
  goes_up = ways.total % ways.deals * 2 >= ways.deals
  :between(ways.fewest, ways.most, Int(ways.total / ways.deals) + Int(goes_up))
}

// The fewest and the most, if each tile that's possible by itself could be held with any other.
fn loose_range(chart: Chart, holder: Holder, size: Int) -> (Int, Int) {
  possible = chart.position.hidden.filter(tile => chart.holders(tile).has(holder))
  points = possible.map(tile => tile.points()).sorted()
  (points[..size].sum(), points[points.size - size..].sum())
}

test "the fewest, the most and the average agree with dealing in every way" {
  set_time_limit(120s)
  var narrowed = 0, counted = 0, not_known = 0
  for seed in 0..600 {
    game = play_out(u32(seed), lie_percent: seed % 3 * 10)
    steps_back = if seed % 20 == 0 { seed / 20 } else { seed % 4 }
    chart = Chart(game.positions[max(0, game.moves.size - steps_back)])
    for at, seat in others {
      found = holding(chart, seat)
      expect (seed, seat, found) == (seed, seat, holding_slowly(chart, seat))

      size = chart.position.tiles_left(seat)
      match found {
        :between(fewest, most, _) =>
          narrowed += Int((fewest, most) != loose_range(chart, Holder.all[at], size))
        :exactly(_) => counted += Int(size > 0)
        :not_known => not_known += 1
      }
    }
  }

  // These hands have to reach the rare cases, or the comparison would show little.
  expect narrowed > 5 and counted > 5 and not_known > 5
}
