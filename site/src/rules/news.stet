// What a move revealed, found by comparing the charts on either side of it.
import ./chart { Chart, Tally }
import ./seat { Holder }
import ./tile { Tile }

pub data News {
  // Tiles that lost or gained a possible holder, for any reason.
  changed: Set<Tile> = Set(),
  // Tiles that lost one to a pass.
  crossed_by_pass: Set<Tile> = Set(),
  // The counts that crossed off a holder.
  tallies: List<Tally> = [],
  // Tiles that got a possible holder back, because a pass is no longer trusted.
  reopened: Set<Tile> = Set(),
  // Tiles whose holder has just become certain.
  settled: Map<Holder, List<Tile>> = Map(),
}

pub fn News.between(before: Chart, after: Chart) -> News {
  var found = News {}
  for tile in after.position.hidden {
    if before.holders(tile) != after.holders(tile) { found.changed.add(tile) }
    for holder in Holder.all {
      match (before.verdict(tile, holder), after.verdict(tile, holder)) {
        (:possible, :possible) => {}
        (:possible, :passed(_)) => found.crossed_by_pass.add(tile)
        (:possible, :counted_out(tally)) if not found.tallies.has(tally) =>
          found.tallies.push(tally)
        (_, :possible) => found.reopened.add(tile)
        else => {}
      }
    }

    if after.certain_holder(tile) is some(holder) and before.certain_holder(tile) != holder {
      found.settled.get_or_insert(holder, []).push(tile)
    }
  }

  found
}
