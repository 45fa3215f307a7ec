// The pips in each hand, as far as South can tell at one moment.
import ./chart { Chart }
import ./deals { Deal, fits, hand_in, only_evidence_rules_out }
import ./extremes { pick_hand }
import ./odds { Odds }
import ./position { Laid, Position }
import ./seat { Holder, Seat }
import ./tile { Tile, pips_in }

pub type Holding =
  | exactly(pips: Int)
  | between(fewest: Int, most: Int, average: Int)
  // The passes can't all be true, so there's no deal to count from.
  | not_known

spec fn sum_of_halves(tiles: [Tile]) -> Int { tiles.sum(tile => Int(tile.high) + tile.low) }

spec fn pips_dealt(deal: Deal, position: Position, holder: Holder) -> Int {
  sum_of_halves(hand_in(deal, position.hidden, holder))
}

// The holder could have the fewest and could have the most, and no deal that fits goes beyond them.
spec fn is_range(position: Position, holder: Holder, fewest: Int, most: Int) -> Bool {
  (any deal: Deal {
    fits(deal, position) and pips_dealt(deal, position, holder) == fewest
  })
    and (any deal: Deal {
      fits(deal, position) and pips_dealt(deal, position, holder) == most
    })
    and every deal: Deal {
      if fits(deal, position) { fewest <= pips_dealt(deal, position, holder) <= most }
    }
}

pub fn holding(chart: Chart, seat: Seat) -> Holding {
  spec position = chart.position
  claim if seat == :south { result == :exactly(sum_of_halves(position.hand)) }
  claim if position.tiles_left(seat) == 0 { result == :exactly(0) }

  // A hidden hand's range is as narrow as it can be, and is one number whenever it can be.
  claim every holder: Holder {
    if holder.seat == seat and position.tiles_left(seat) > 0 {
      match result {
        :exactly(pips) => is_range(position, holder, pips, pips)
        :between(fewest, most, _) => fewest < most and is_range(position, holder, fewest, most)
        :not_known => every deal: Deal { not fits(deal, position) }
      }
    }
  }

  holder =
    Holder.all.first_where(it => it.seat == seat) else return :exactly(pips_in(chart.position.hand))

  if chart.position.tiles_left(seat) == 0 { return :exactly(0) }
  if chart.shortfall() is not none {
    prove every deal: Deal { not fits(deal, position) } by {
      if fits(deal, position) { only_evidence_rules_out(chart, deal, position.hidden[0]) }
    }

    return :not_known
  }

  fewest = pips_in(pick_hand(chart, holder, :lightest))
  most = pips_in(pick_hand(chart, holder, :heaviest))
  if fewest == most { return :exactly(fewest) }

  odds = Odds.from(chart) else panic("some deal fits unless a group is short")
  :between(fewest, most, odds.average_pips(seat))
}

// The pips that one of South's plays would leave in South's hand.
pub fn pips_left_by(position: Position, laid: Laid) -> Int {
  claim if position.hand.has(laid.tile()) {
    result == sum_of_halves(position.hand) - laid.inner - laid.outer
  }

  pips_in(position.hand.filter(tile => tile != laid.tile()))
}
