// The pips in each hand, as far as South can tell at one moment.
import ./chart { Chart }
import ./odds { Odds }
import ./position { Laid, Position }
import ./seat { Holder, Seat }
import ./tile { Tile }

pub type Holding =
  | exactly(pips: Int)
  | between(fewest: Int, most: Int, average: Int)
  // The passes can't all be true, so there's no deal to count from.
  | not_known

pub fn pips_in(tiles: [Tile]) -> Int { tiles.sum(tile => tile.points()) }

pub fn holding(chart: Chart, seat: Seat) -> Holding {
  holder =
    Holder.all.first_where(it => it.seat == seat) else return :exactly(pips_in(chart.position.hand))

  if chart.position.tiles_left(seat) == 0 { return :exactly(0) }
  if chart.shortfall() is not none { return :not_known }

  fewest = pips_in(pick_hand(chart, holder, :lightest))
  most = pips_in(pick_hand(chart, holder, :heaviest))
  if fewest == most { return :exactly(fewest) }

  odds = Odds.from(chart) else panic("some deal fits unless a group is short")
  :between(fewest, most, odds.average_pips(seat))
}

// The pips that one of South's plays would leave in South's hand.
pub fn pips_left_by(position: Position, laid: Laid) -> Int {
  pips_in(position.hand.filter(tile => tile != laid.tile()))
}

type Extreme = lightest | heaviest

fn Extreme.rank(self, tile: Tile) -> Int {
  if self == :lightest { tile.points() } else { -tile.points() }
}

// Goes through the hidden tiles from one extreme, and takes each that could be held along with
// those before it. No hand that the holder could have is nearer to that extreme.
fn pick_hand(chart: Chart, holder: Holder, extreme: Extreme) -> List<Tile> {
  var hand = List<Tile>()
  for tile in chart.position.hidden.sorted_by(tile => extreme.rank(tile)) {
    hand.push(tile)
    if not chart.could_hold(holder, hand) { _ = hand.pop() }
  }

  hand
}
