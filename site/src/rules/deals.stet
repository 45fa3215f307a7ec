// What it takes for a deal to fit the evidence, and why the chart is true of every deal that does.
// Only claims use this file.
import ./chart { Chart, Group, denies, is_candidate, share, tally_of }
import ./passes { Pass, is_believed }
import ./position { Position }
import ./seat { Holder }
import ./tile { Tile }

// One way that the hidden tiles might lie. A tile that isn't listed is asleep.
pub type Deal = SpecMap<Tile, Holder>

pub spec fn holder_in(deal: Deal, tile: Tile) -> Holder { deal.get(tile) else :asleep }

// Those of the tiles that a deal gives a holder.
pub spec fn hand_in(deal: Deal, tiles: [Tile], holder: Holder) -> [Tile] {
  tiles.filter(tile => holder_in(deal, tile) == holder)
}

pub spec fn fills_the_hands(deal: Deal, position: Position) -> Bool {
  every holder: Holder {
    position.hidden.count(tile => holder_in(deal, tile) == holder) == share(position, holder)
  }
}

// A deal fits the evidence if each holder has the right number of tiles, and nobody holds a number
// that they passed on, unless a play has already shown that pass to be false.
pub spec fn fits(deal: Deal, position: Position) -> Bool {
  fills_the_hands(deal, position) and every pass: Pass {
    if is_believed(position.turns, pass) {
      every tile in position.hidden {
        if holder_in(deal, tile).seat == pass.seat {
          not tile.has(pass.ends.left) and not tile.has(pass.ends.right)
        }
      }
    }
  }
}

// However the tiles really lie, if that fits the evidence, the chart hasn't crossed it off, and
// doesn't say that the passes are impossible.
pub proof fn only_evidence_rules_out(chart: Chart, deal: Deal, tile: Tile) {
  require fits(deal, chart.position), chart.position.hidden.has(tile)
  claim chart.verdict(tile, holder_in(deal, tile)) == :possible
  claim chart.shortfall() is none

  prove every tally in chart.tallies {
    tally.candidates
      >= tally.held + Int(
        is_candidate(chart.passes, tile, tally.group) and not tally.group.has(holder_in(deal, tile))
      )
  } by {
    group_holds_only_candidates(chart, deal, tile, tally.group)
  }
}

// A tile that's called certain is there in every deal that fits. If the passes can't all be true,
// no deal fits, so then it has to be there in any deal at all.
pub proof fn what_is_certain_is_so(chart: Chart, deal: Deal, tile: Tile) {
  require fills_the_hands(deal, chart.position), chart.position.hidden.has(tile)
  require chart.shortfall() is not none or fits(deal, chart.position)
  claim if chart.certain_holder(tile) is some(holder) { holder_in(deal, tile) == holder }

  if fits(deal, chart.position) { only_evidence_rules_out(chart, deal, tile) }
}

// However the tiles really lie, if the only false passes are in doubt, every wrong cross is marked.
pub proof fn a_wrong_cross_is_marked(chart: Chart, deal: Deal, tile: Tile) {
  require fills_the_hands(deal, chart.position), chart.position.hidden.has(tile)
  require every pass in chart.passes {
    chart.doubted_passes().has(pass)
      or every hidden in chart.position.hidden { not denies(pass, hidden, holder_in(deal, hidden)) }
  }

  spec holder = holder_in(deal, tile)
  claim chart.verdict(tile, holder) == :possible or chart.is_doubted(tile, holder)

  if chart.shortfall() is none { only_evidence_rules_out(chart, deal, tile) }
}

// However the tiles really lie, someone in a doubted group holds a tile that they passed on.
pub proof fn a_doubted_group_has_a_false_pass(chart: Chart, deal: Deal, group: Group) {
  require fills_the_hands(deal, chart.position), chart.is_to_blame(group)
  claim any tile in chart.position.hidden {
    any pass in chart.passes {
      group.made(pass)
        and holder_in(deal, tile).seat == pass.seat
        and (tile.has(pass.ends.left) or tile.has(pass.ends.right))
    }
  }

  if every tile in chart.position.hidden {
    if group.has(holder_in(deal, tile)) { is_candidate(chart.passes, tile, group) }
  } {
    count_candidates(chart.position.hidden, chart.passes, deal, Tile(0, 0), group)
  }
}

// A group's tiles are all among its candidates. So if one candidate lies elsewhere, the group has
// more candidates than tiles.
proof fn group_holds_only_candidates(chart: Chart, deal: Deal, tile: Tile, group: Group) {
  require fits(deal, chart.position), chart.position.hidden.has(tile)

  spec tally = tally_of(chart.position, chart.passes, group)
  claim tally.candidates
    >= tally.held
      + Int(is_candidate(chart.passes, tile, group) and not group.has(holder_in(deal, tile)))

  count_candidates(chart.position.hidden, chart.passes, deal, tile, group)
}

pub spec fn held_in(tiles: [Tile], deal: Deal, group: Group, holder: Holder) -> Int {
  if group.has(holder) { tiles.count(tile => holder_in(deal, tile) == holder) } else { 0 }
}

proof fn count_candidates(tiles: [Tile], passes: [Pass], deal: Deal, stray: Tile, group: Group) {
  require every tile in tiles {
    if group.has(holder_in(deal, tile)) { is_candidate(passes, tile, group) }
  }

  claim tiles.count(tile => is_candidate(passes, tile, group))
    >= held_in(tiles, deal, group, :east)
      + held_in(tiles, deal, group, :north)
      + held_in(tiles, deal, group, :west)
      + Int(
        tiles.has(stray)
          and is_candidate(passes, stray, group)
          and not group.has(holder_in(deal, stray))
      )

  if tiles.size > 0 {
    count_candidates(tiles[..tiles.size - 1], passes, deal, stray, group)
  }
}
