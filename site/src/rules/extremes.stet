// The lightest and the heaviest hand that a hidden player could have, and why they are.
import ./chart { Chart, Group, is_candidate, share }
import ./deals { Deal, fits, hand_in, holder_in }
import ./room { first_rival, is_among, second_rival }
import ./seat { Holder }
import ./tile { Tile }

pub type Extreme = lightest | heaviest

pub fn Extreme.rank(self, tile: Tile) -> Int {
  if self == :lightest { tile.points() } else { -tile.points() }
}

// Goes through the hidden tiles from one extreme, and takes each that could be held along with
// those before it.
pub fn pick_hand(chart: Chart, holder: Holder, extreme: Extreme) -> List<Tile> {
  require holder != :asleep, chart.shortfall() is none

  // Some deal that fits gives this hand, and none gives a hand that's nearer to the extreme.
  spec hidden = chart.position.hidden
  claim any deal: Deal {
    fits(deal, chart.position) and is_permutation(hand_in(deal, hidden, holder), result)
  }

  claim every deal: Deal {
    if fits(deal, chart.position) {
      result.sum(tile => extreme.rank(tile))
        <= hand_in(deal, hidden, holder).sum(tile => extreme.rank(tile))
    }
  }

  order = chart.position.hidden.sorted_by(tile => extreme.rank(tile))
  var hand = List<Tile>()
  for at, tile in order {
    invariant hand == taken(chart, holder, order[..at])

    hand.push(tile)
    if not chart.could_hold(holder, hand) { _ = hand.pop() }
  }

  proof the_hand_is_filled(chart, holder, order)
  proof room.room_is_enough(chart, holder, hand)
  prove every deal: Deal {
    if fits(deal, chart.position) {
      hand.sum(tile => extreme.rank(tile))
        <= hand_in(deal, hidden, holder).sum(tile => extreme.rank(tile))
    }
  } by {
    no_deal_goes_further(chart, holder, extreme, order, deal)
  }

  hand
}

// What has been taken after going through these tiles.
spec fn taken(chart: Chart, holder: Holder, tiles: [Tile]) -> [Tile] {
  claim is_among(result, tiles)
  claim result.is_empty() or chart.has_room(holder, result)

  last = tiles.last() else return []
  before = taken(chart, holder, tiles[..tiles.size - 1])
  if chart.has_room(holder, before + [last]) { before + [last] } else { before }
}

// The group can't spare the hand another of its candidates.
spec fn is_used_up(chart: Chart, hand: [Tile], group: Group) -> Bool {
  hand.count(tile => is_candidate(chart.passes, tile, group)) >= chart.spare(group)
}

spec fn largest_used_up(chart: Chart, holder: Holder, hand: [Tile]) -> Group {
  (first, second) = (Group {}.plus(first_rival(holder)), Group {}.plus(second_rival(holder)))
  both = first.plus(second_rival(holder))
  if is_used_up(chart, hand, both) { return both }
  if is_used_up(chart, hand, first) { return first }
  if is_used_up(chart, hand, second) { second } else { Group {} }
}

spec fn has_all_used_up(chart: Chart, holder: Holder, hand: [Tile], largest: Group) -> Bool {
  every group: Group {
    if not group.has(holder) and is_used_up(chart, hand, group) {
      group.east <= largest.east and group.north <= largest.north and group.west <= largest.west
    }
  }
}

// If each rival is used up, then so are the two together.
proof fn used_up_groups_join(chart: Chart, holder: Holder, hand: [Tile]) {
  require holder != :asleep, is_among(hand, chart.position.hidden)
  claim has_all_used_up(chart, holder, hand, largest_used_up(chart, holder, hand))

  (first, second) = (first_rival(holder), second_rival(holder))
  count_for_both(chart, hand, first, second)
  count_for_both(chart, chart.position.hidden, first, second)
  fewer_among_fewer(
    hand,
    chart.position.hidden,
    tile => chart.is_open(tile, first) and chart.is_open(tile, second),
  )
}

proof fn count_for_both(chart: Chart, tiles: [Tile], first: Holder, second: Holder) {
  require first != :asleep, second != :asleep
  claim tiles.count(tile => is_candidate(chart.passes, tile, Group {}.plus(first)))
      + tiles.count(tile => is_candidate(chart.passes, tile, Group {}.plus(second)))
    == tiles.count(tile => is_candidate(chart.passes, tile, Group {}.plus(first).plus(second)))
      + tiles.count(tile => chart.is_open(tile, first) and chart.is_open(tile, second))
}

proof fn fewer_among_fewer(few: [Tile], many: [Tile], is_counted: fn(Tile) -> Bool) {
  require is_among(few, many)
  claim few.count(is_counted) <= many.count(is_counted)

  if few.last() is some(last) and many.find(last) is some(at) {
    fewer_among_fewer(few[..few.size - 1], many.without(at), is_counted)
  }
}

// How many of these tiles are open to the holder, and to nobody in the group.
spec fn uncontested(chart: Chart, tiles: [Tile], holder: Holder, group: Group) -> Int {
  tiles.count(tile => chart.is_open(tile, holder) and not is_candidate(chart.passes, tile, group))
}

// Until the hand is full, a tile is left only for a group that's used up.
proof fn uncontested_tiles_are_taken(chart: Chart, holder: Holder, tiles: [Tile], largest: Group) {
  spec hand = taken(chart, holder, tiles)

  require hand.size < share(chart.position, holder), has_all_used_up(chart, holder, hand, largest)
  require every group: Group { chart.spare(group) >= 0 }

  claim hand.size
    == hand.count(tile => is_candidate(chart.passes, tile, largest))
      + uncontested(chart, tiles, holder, largest)

  if tiles.size > 0 {
    uncontested_tiles_are_taken(chart, holder, tiles[..tiles.size - 1], largest)
  }
}

// A hand that isn't full has all that some group can spare, and every tile that the group can't
// hold.
proof fn only_a_group_stops_it(chart: Chart, holder: Holder, tiles: [Tile]) {
  spec hand = taken(chart, holder, tiles)

  require holder != :asleep, chart.shortfall() is none, is_among(tiles, chart.position.hidden)
  require hand.size < share(chart.position, holder)

  spec group = largest_used_up(chart, holder, hand)
  claim not group.has(holder)
  claim hand.size >= chart.spare(group) + uncontested(chart, tiles, holder, group)

  used_up_groups_join(chart, holder, hand)
  uncontested_tiles_are_taken(chart, holder, tiles, group)
}

proof fn the_hand_is_filled(chart: Chart, holder: Holder, order: [Tile]) {
  spec hand = taken(chart, holder, order)

  require holder != :asleep, chart.shortfall() is none, is_permutation(order, chart.position.hidden)

  claim hand.size == share(chart.position, holder) and chart.has_room(holder, hand)

  prove every group: Group { chart.spare(group) >= 0 }
  if hand.size < share(chart.position, holder) {
    only_a_group_stops_it(chart, holder, order)
    group = largest_used_up(chart, holder, hand)
    prove chart.spare(group.plus(holder)) >= 0
    count_with_holder(chart, order, holder, group)
  }
}

proof fn count_with_holder(chart: Chart, tiles: [Tile], holder: Holder, group: Group) {
  require holder != :asleep
  claim tiles.count(tile => is_candidate(chart.passes, tile, group.plus(holder)))
    == tiles.count(tile => is_candidate(chart.passes, tile, group))
      + uncontested(chart, tiles, holder, group)
}

// However many of these tiles a deal gives the holder, at least as many have been taken.
proof fn no_deal_gives_more(chart: Chart, holder: Holder, tiles: [Tile], deal: Deal) {
  spec theirs = hand_in(deal, tiles, holder)

  require holder != :asleep, chart.shortfall() is none, is_among(tiles, chart.position.hidden)
  require chart.has_room(holder, theirs)

  claim theirs.size <= taken(chart, holder, tiles).size

  hand = taken(chart, holder, tiles)
  if hand.size < share(chart.position, holder) {
    only_a_group_stops_it(chart, holder, tiles)
    group = largest_used_up(chart, holder, hand)
    prove theirs.size
      <= theirs.count(tile => is_candidate(chart.passes, tile, group))
        + uncontested(chart, tiles, holder, group)
  }
}

// So tile for tile, the hand that's taken is at least as near to the extreme.
proof fn the_hand_stays_ahead(
  chart: Chart,
  holder: Holder,
  extreme: Extreme,
  tiles: [Tile],
  deal: Deal,
) {
  spec (hand, theirs) = (taken(chart, holder, tiles), hand_in(deal, tiles, holder))

  require holder != :asleep, chart.shortfall() is none, is_among(tiles, chart.position.hidden)
  require chart.has_room(holder, theirs)
  require every later in 0..tiles.size {
    every earlier in 0..later { extreme.rank(tiles[earlier]) <= extreme.rank(tiles[later]) }
  }

  claim theirs.size <= hand.size
    and hand[..theirs.size].sum(tile => extreme.rank(tile))
      <= theirs.sum(tile => extreme.rank(tile))

  no_deal_gives_more(chart, holder, tiles, deal)
  if tiles.last() is some(last) {
    the_hand_stays_ahead(chart, holder, extreme, tiles[..tiles.size - 1], deal)
    prove every tile in hand { extreme.rank(tile) <= extreme.rank(last) }
  }
}

proof fn no_deal_goes_further(
  chart: Chart,
  holder: Holder,
  extreme: Extreme,
  order: [Tile],
  deal: Deal,
) {
  require holder != :asleep, chart.shortfall() is none, fits(deal, chart.position)
  require is_permutation(order, chart.position.hidden)
  require every later in 0..order.size {
    every earlier in 0..later { extreme.rank(order[earlier]) <= extreme.rank(order[later]) }
  }

  claim taken(chart, holder, order).sum(tile => extreme.rank(tile))
    <= hand_in(deal, chart.position.hidden, holder).sum(tile => extreme.rank(tile))

  room.room_is_needed(chart, holder, deal)
  prove is_permutation(hand_in(deal, order, holder), hand_in(deal, chart.position.hidden, holder))
  the_hand_stays_ahead(chart, holder, extreme, order, deal)
}
