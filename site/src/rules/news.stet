// What a move revealed, found by comparing the charts on either side of it.
import ./chart { Chart, Tally }
import ./seat { Holder }
import ./tile { Tile }

pub data News {
  // Tiles that lost a possible holder, to a pass or to counting.
  crossed_by_pass: Set<Tile> = Set(),
  crossed_by_count: Set<Tile> = Set(),
  // The counts that did that crossing.
  tallies: List<Tally> = [],
  // Tiles that got a possible holder back, because a pass is no longer trusted.
  reopened: Set<Tile> = Set(),
  // Tiles whose holder has just become certain.
  settled: Map<Holder, List<Tile>> = Map(),
}

pub fn News.between(before: Chart, after: Chart) -> News {
  var found = News {}
  for tile in after.position.hidden {
    for holder in Holder.all {
      match (before.verdict(tile, holder), after.verdict(tile, holder)) {
        (:possible, :possible) => {}
        (:possible, :passed(_)) => found.crossed_by_pass.add(tile)
        (:possible, :counted_out(tally)) => {
          found.crossed_by_count.add(tile)
          if not found.tallies.has(tally) { found.tallies.push(tally) }
        }
        (_, :possible) => found.reopened.add(tile)
        else => {}
      }
    }

    if after.certain_holder(tile) is some(holder) and before.certain_holder(tile) != holder {
      found.settled.get_or_insert(holder, []).push(tile)
    }
  }

  found
}

pub fn News.changed(self, tile: Tile) -> Bool {
  @crossed_by_pass.has(tile) or @crossed_by_count.has(tile) or @reopened.has(tile)
}
