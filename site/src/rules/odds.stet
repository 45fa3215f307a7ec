// How likely each holder is, if every deal that fits the evidence is as likely as the next. The
// deals are counted exactly. There are about 2 × 10^24 at the start, which an i128 holds with ease.
import ./chart { Chart, Group }
import ./position { Position }
import ./seat { Holder, Seat, others }
import ./tile { Tile }

pub data Chance { deals: i128, out_of: i128 } where 0 <= deals <= out_of and out_of > 0

pub fn Chance.opposite(self) -> Chance { Chance { deals: @out_of - @deals, out_of: @out_of } }

pub fn Chance.percent(self) -> Int {
  // Rounding never passes off a near thing as a certainty.
  claim (result == 0) == (@deals == 0)
  claim (result == 100) == (@deals == @out_of)

  if @deals == 0 { return 0 }
  if @deals == @out_of { return 100 }
  Int((@deals * 200 + @out_of) / (@out_of * 2)).clamp(1, 99)
}

pub type Odds {
  position: Position,
  // The hands that each hidden tile could be in.
  open_to: Map<Tile, Group>,
  deals: i128,
}

// There are no odds if no deal fits the passes.
pub fn Odds.from(chart: Chart) -> Odds? {
  open_to = Map.of(chart.position.hidden, tile => {
    holders = chart.holders(tile)
    (tile, Group { east: holders.has(:east), north: holders.has(:north), west: holders.has(:west) })
  })

  deals = count_deals(chart.position, open_to.values())
  if deals == 0 { none } else { Odds { position: chart.position, open_to, deals } }
}

// The chance that one of the other seats holds no tile that passes a test.
pub fn Odds.lacks(self, seat: Seat, is_wanted: fn(Tile) -> Bool) -> Chance {
  open_to =
    @open_to.map((tile, group) => if is_wanted(tile) { without(group, seat) } else { group })
  Chance { deals: count_deals(@position, open_to), out_of: @deals }
}

// The chance that a hidden tile is with this holder.
pub fn Odds.holds(self, holder: Holder, tile: Tile) -> Chance {
  if holder.seat is some(seat) { return @lacks(seat, it => it == tile).opposite() }
  awake = others.map(seat => @lacks(seat, it => it == tile).opposite().deals).sum()
  Chance { deals: @deals - awake, out_of: @deals }
}

// The pips that one of the other seats holds, on average over all the deals.
pub fn Odds.average_pips(self, seat: Seat) -> Int {
  // Tiles that are open to the same hands are as likely as each other, so one stands for them all.
  var kinds = Map<Group, List<Tile>>()
  for tile, group in @open_to { kinds.get_or_insert(group, []).push(tile) }

  var total: i128 = 0
  for _, alike in kinds {
    holding = @lacks(seat, tile => tile == alike[0]).opposite()
    total += holding.deals * alike.sum(tile => tile.points())
  }

  rounded(total, @deals)
}

fn rounded(total: i128, count: i128) -> Int {
  require total >= 0, count > 0

  // It's the nearest whole number, and a half goes up.
  claim -count < 2 * (result * count - total) <= count

  Int((total * 2 + count) / (count * 2))
}

expect [rounded(9, 4), rounded(10, 4), rounded(14, 4), rounded(11, 4)] == [2, 3, 4, 3]

fn without(group: Group, seat: Seat) -> Group {
  Group {
    east: group.east and seat != :east,
    north: group.north and seat != :north,
    west: group.west and seat != :west,
  }
}

// Tiles that are open to the same hands are alike, so all that matters is how many of each kind
// East draws. North and West then draw from what's left, and the rest sleep.
fn count_deals(position: Position, open_to: [Group]) -> i128 {
  east = Draw {
    size: position.tiles_left(:east),
    own: open_to.count(it => it == Group { east: true }),
  }

  north = Draw {
    size: position.tiles_left(:north),
    own: open_to.count(it => it == Group { north: true }),
  }

  west = Draw {
    size: position.tiles_left(:west),
    own: open_to.count(it => it == Group { west: true }),
  }

  east_or_north = open_to.count(it => it == Group { east: true, north: true })
  east_or_west = open_to.count(it => it == Group { east: true, west: true })
  north_or_west = open_to.count(it => it == Group { north: true, west: true })
  anyone = open_to.count(it => it == Group { east: true, north: true, west: true })

  var deals: i128 = 0
  for from_north in 0..=min(east.size, east_or_north) {
    for from_west in 0..=min(east.size - from_north, east_or_west) {
      wanted = east.size - from_north - from_west
      first_draws = choose(east_or_north, from_north) * choose(east_or_west, from_west)
      for from_both in max(0, wanted - east.own)..=min(wanted, anyone) {
        draws = first_draws * choose(anyone, from_both) * choose(east.own, wanted - from_both)
        deals += draws * count_for_two(
          Draw { ..north, own: north.own + east_or_north - from_north },
          Draw { ..west, own: west.own + east_or_west - from_west },
          north_or_west + anyone - from_both,
        )
      }
    }
  }

  deals
}

// A hand to fill, and the number of tiles that are open to it alone.
data Draw { size: Int, own: Int }

fn count_for_two(first: Draw, second: Draw, shared: Int) -> i128 {
  var deals: i128 = 0
  for taken in max(0, first.size - first.own)..=min(first.size, shared) {
    draws = choose(shared, taken) * choose(first.own, first.size - taken)
    deals += draws * choose(second.own + shared - taken, second.size)
  }

  deals
}

fn choose(from: Int, count: Int) -> i128 {
  if count > from { 0 } else { i128(pascal[from][count]) }
}

// At most forty-five tiles are hidden.
const pascal = pascals_triangle(45)

fn pascals_triangle(last_row: Int) -> List<List<Int>> {
  var rows: List<List<Int>> = [[1]]
  for n in 1..=last_row {
    above = rows[n - 1]
    row = List.filled_by(n + 1, k => if k == 0 or k == n { 1 } else { above[k - 1] + above[k] })
    rows.push(row)
  }

  rows
}
