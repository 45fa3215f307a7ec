// The chart has room for a full hand exactly when some deal that fits gives that hand. Only claims
// use this file.
import ./chart { Chart, Group, is_candidate, share }
import ./deals { Deal, fills_the_hands, fits, hand_in, held_in, holder_in }
import ./seat { Holder }
import ./tile { Tile }

pub spec fn is_among(few: [Tile], many: [Tile]) -> Bool {
  every tile: Tile { few.count(it => it == tile) <= many.count(it => it == tile) }
}

// The two other hidden hands.
pub spec fn first_rival(holder: Holder) -> Holder {
  if holder == :east { :north } else { :east }
}

pub spec fn second_rival(holder: Holder) -> Holder {
  if holder == :west { :north } else { :west }
}

pub proof fn room_is_needed(chart: Chart, holder: Holder, deal: Deal) {
  require holder != :asleep, fits(deal, chart.position)
  claim chart.has_room(holder, hand_in(deal, chart.position.hidden, holder))

  hand = hand_in(deal, chart.position.hidden, holder)
  prove every group: Group {
    if not group.has(holder) {
      hand.count(tile => is_candidate(chart.passes, tile, group)) <= chart.spare(group)
    }
  } by {
    candidates_are_shared(chart, chart.position.hidden, holder, deal, group)
  }
}

proof fn candidates_are_shared(
  chart: Chart,
  tiles: [Tile],
  holder: Holder,
  deal: Deal,
  group: Group,
) {
  require not group.has(holder)
  require every tile in tiles {
    chart.is_open(tile, holder_in(deal, tile)) or holder_in(deal, tile) == :asleep
  }

  claim tiles.count(tile => is_candidate(chart.passes, tile, group))
    >= hand_in(deal, tiles, holder).count(tile => is_candidate(chart.passes, tile, group))
      + held_in(tiles, deal, group, :east)
      + held_in(tiles, deal, group, :north)
      + held_in(tiles, deal, group, :west)

  if tiles.size > 0 {
    candidates_are_shared(chart, tiles[..tiles.size - 1], holder, deal, group)
  }
}

pub proof fn room_is_enough(chart: Chart, holder: Holder, hand: [Tile]) {
  require holder != :asleep, chart.shortfall() is none, is_among(hand, chart.position.hidden)
  require chart.has_room(holder, hand), hand.size == share(chart.position, holder)
  claim any deal: Deal {
    fits(deal, chart.position)
      and is_permutation(hand_in(deal, chart.position.hidden, holder), hand)
  }

  (first, second, hidden) = (first_rival(holder), second_rival(holder), chart.position.hidden)
  wanted = Wanted { first: share(chart.position, first), second: share(chart.position, second) }
  prove is_permutation(hidden.filter(tile => hand.has(tile)), hand)
  rivals_are_left_enough(chart, holder, hand, Group {}.plus(first))
  rivals_are_left_enough(chart, holder, hand, Group {}.plus(second))
  rivals_are_left_enough(chart, holder, hand, Group {}.plus(first).plus(second))
  rivals_get_enough(chart, hidden, holder, hand, wanted)

  deal = deal_around(chart, hidden, holder, hand, wanted)
  prove is_permutation(hand_in(deal, hidden, holder), hand)
  each_tile_has_one_holder(hidden, deal)
  prove fills_the_hands(deal, chart.position)
  prove fits(deal, chart.position)
}

proof fn rivals_are_left_enough(chart: Chart, holder: Holder, hand: [Tile], group: Group) {
  spec hidden = chart.position.hidden

  require chart.has_room(holder, hand), not group.has(holder)
  require is_permutation(hidden.filter(tile => hand.has(tile)), hand)

  claim left_for(chart, hidden, hand, group)
    >= Int(group.east) * share(chart.position, :east)
      + Int(group.north) * share(chart.position, :north)
      + Int(group.west) * share(chart.position, :west)

  count_outside(chart, hidden, hand, group)
  prove hidden.filter(tile => hand.has(tile)).count(tile => is_candidate(chart.passes, tile, group))
    == hand.count(tile => is_candidate(chart.passes, tile, group))
}

proof fn count_outside(chart: Chart, tiles: [Tile], hand: [Tile], group: Group) {
  claim left_for(chart, tiles, hand, group)
    == tiles.count(tile => is_candidate(chart.passes, tile, group))
      - tiles.filter(tile => hand.has(tile)).count(tile => is_candidate(chart.passes, tile, group))

  if tiles.size > 0 { count_outside(chart, tiles[..tiles.size - 1], hand, group) }
}

proof fn each_tile_has_one_holder(tiles: [Tile], deal: Deal) {
  claim tiles.size
    == tiles.count(tile => holder_in(deal, tile) == :east)
      + tiles.count(tile => holder_in(deal, tile) == :north)
      + tiles.count(tile => holder_in(deal, tile) == :west)
      + tiles.count(tile => holder_in(deal, tile) == :asleep)
}

// How many tiles each rival still has to be dealt.
spec data Wanted { first: Int, second: Int }

spec fn Wanted.after(self, holder: Holder, taker: Holder) -> Wanted {
  Wanted {
    first: @first - Int(taker == first_rival(holder)),
    second: @second - Int(taker == second_rival(holder)),
  }
}

// How many of a group's candidates are among these tiles, and not in the hand.
spec fn left_for(chart: Chart, tiles: [Tile], hand: [Tile], group: Group) -> Int {
  tiles.count(tile => not hand.has(tile) and is_candidate(chart.passes, tile, group))
}

// Gives the holder the hand, and each rival as many of the other tiles as it wants.
spec fn deal_around(
  chart: Chart,
  tiles: [Tile],
  holder: Holder,
  hand: [Tile],
  wanted: Wanted,
) -> Deal {
  last = tiles.last() else return SpecMap<Tile, Holder>()
  taker = taker_of_last(chart, tiles, holder, hand, wanted)
  deal_around(chart, tiles[..tiles.size - 1], holder, hand, wanted.after(holder, taker))
    .with_entry(last, taker)
}

// A tile that's open to both rivals goes to the first, unless the second can't do without it.
spec fn taker_of_last(
  chart: Chart,
  tiles: [Tile],
  holder: Holder,
  hand: [Tile],
  wanted: Wanted,
) -> Holder {
  last = tiles.last() else return :asleep
  (first, second) = (first_rival(holder), second_rival(holder))
  if hand.has(last) { return holder }
  if chart.is_open(last, first)
      and wanted.first > 0
      and left_for(chart, tiles[..tiles.size - 1], hand, Group {}.plus(second)) >= wanted.second {
    return first
  }

  if chart.is_open(last, second) and wanted.second > 0 { second } else { :asleep }
}

proof fn rivals_get_enough(
  chart: Chart,
  tiles: [Tile],
  holder: Holder,
  hand: [Tile],
  wanted: Wanted,
) {
  spec (first, second) = (first_rival(holder), second_rival(holder))

  require holder != :asleep, every tile: Tile { tiles.count(it => it == tile) <= 1 }
  require 0 <= wanted.first <= left_for(chart, tiles, hand, Group {}.plus(first))
  require 0 <= wanted.second <= left_for(chart, tiles, hand, Group {}.plus(second))
  require wanted.first + wanted.second
    <= left_for(chart, tiles, hand, Group {}.plus(first).plus(second))

  spec deal = deal_around(chart, tiles, holder, hand, wanted)
  claim tiles.count(tile => holder_in(deal, tile) == first) == wanted.first
  claim tiles.count(tile => holder_in(deal, tile) == second) == wanted.second
  claim every tile in tiles {
    (holder_in(deal, tile) == holder) == hand.has(tile)
      and (hand.has(tile)
        or holder_in(deal, tile) == :asleep
        or chart.is_open(tile, holder_in(deal, tile)))
  }

  if tiles.last() is some(last) {
    rest = tiles[..tiles.size - 1]
    taker = taker_of_last(chart, tiles, holder, hand, wanted)
    prove not rest.has(last)
    rivals_get_enough(chart, rest, holder, hand, wanted.after(holder, taker))
  }
}
