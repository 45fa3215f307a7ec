// Who could hold each hidden tile. A chart is made from one position alone, which knows nothing of
// the moves that come after it. deals.stet proves that it crosses off no deal that could be so.
import ./passes { Pass, believed_passes, is_believed }
import ./position { Position }
import ./seat { Holder, Seat, tiles_asleep }
import ./tile { Pips, Tile, numbers }

// Some of the three hidden hands, taken together.
pub data Group { east: Bool = false, north: Bool = false, west: Bool = false }

// The smallest come first, so that the simplest reason is the one that's given.
const groups: List<Group> = [
  Group { east: true },
  Group { north: true },
  Group { west: true },
  Group { east: true, north: true },
  Group { east: true, west: true },
  Group { north: true, west: true },
  Group { east: true, north: true, west: true },
]

pub fn Group.has(self, holder: Holder) -> Bool {
  match holder {
    :east => @east
    :north => @north
    :west => @west
    :asleep => false
  }
}

pub spec fn Group.plus(self, holder: Holder) -> Group {
  Group {
    east: @east or holder == :east,
    north: @north or holder == :north,
    west: @west or holder == :west,
  }
}

pub fn Group.made(self, pass: Pass) -> Bool {
  claim result == match pass.seat {
    :south => false
    :east => @east
    :north => @north
    :west => @west
  }

  Holder.all.any(holder => @has(holder) and holder.seat == pass.seat)
}

fn Group.is_inside(self, larger: Group) -> Bool {
  self != larger and Holder.all.all(holder => larger.has(holder) or not @has(holder))
}

// A group has `held` tiles between its hands, and its passes leave it `candidates` to choose from.
pub data Tally { group: Group, held: Int, candidates: Int }

pub type Verdict =
  | possible
  | no_tiles_left
  | passed(Pass)
  // Some other group has to hold every one of its candidates, and this tile is among them.
  | counted_out(Tally)

pub type Chart {
  pub readonly position: Position,
  pub readonly passes: List<Pass>,
  pub readonly tallies: List<Tally>,
}
  claim every pass: Pass { @passes.has(pass) == is_believed(@position.turns, pass) }
  claim every tally in @tallies { tally == tally_of(@position, @passes, tally.group) }
  claim every group: Group {
    group == Group {} or any tally in @tallies { tally.group == group }
  }

pub fn Chart.new(take position: Position) -> Chart {
  claim result.position == position

  passes = believed_passes(position.turns)
  tallies = groups.map(group => tally_of(position, passes, group))
  Chart { position, passes, tallies }
}

// How many of the hidden tiles a holder has.
pub fn share(position: Position, holder: Holder) -> Int {
  if holder.seat is some(seat) { position.tiles_left(seat) } else { tiles_asleep }
}

pub fn denies(pass: Pass, tile: Tile, holder: Holder) -> Bool {
  holder.seat == pass.seat and pass.ends.accept(tile)
}

pub fn is_candidate(passes: [Pass], tile: Tile, group: Group) -> Bool {
  Holder.all.any(holder => group.has(holder) and not passes.any(pass => denies(pass, tile, holder)))
}

pub fn tally_of(position: Position, passes: [Pass], group: Group) -> Tally {
  Tally {
    group,
    held: Holder.all.sum(holder => if group.has(holder) { share(position, holder) } else { 0 }),
    candidates: position.hidden.count(tile => is_candidate(passes, tile, group)),
  }
}

// Finds a group whose passes leave it too few tiles to fill its hands. One of those passes was
// false, though no play has yet shown which.
pub fn Chart.shortfall(self) -> Tally? {
  @tallies.first_where(tally => tally.candidates < tally.held)
}

// The group's passes leave it too few tiles, and that takes every one of its members.
pub spec fn Chart.is_to_blame(self, group: Group) -> Bool {
  @is_short(group) and every part: Group {
    if part != group
        and part.east <= group.east
        and part.north <= group.north
        and part.west <= group.west {
      not @is_short(part)
    }
  }
}

spec fn Chart.is_short(self, group: Group) -> Bool {
  tally = tally_of(@position, @passes, group)
  tally.candidates < tally.held
}

// Lists every group that's short, apart from those that still would be with fewer members.
pub fn Chart.shortfalls(self) -> List<Tally> {
  claim every tally in result {
    @is_to_blame(tally.group) and tally == tally_of(@position, @passes, tally.group)
  }

  claim every group: Group {
    if @is_to_blame(group) {
      any tally in result { tally.group == group }
    }
  }

  short = @tallies.filter(tally => tally.candidates < tally.held)
  prove not @is_short(Group {})
  prove every tally in @tallies { short.has(tally) == @is_short(tally.group) }

  short.filter(tally => not short.any(other => other.group.is_inside(tally.group)))
}

// The passes behind the shortfalls. At least one of each group's was false.
pub fn Chart.doubted_passes(self) -> List<Pass> {
  // A player who has nothing to do with a shortfall isn't doubted, and South never is.
  claim every pass: Pass {
    result.has(pass)
      == (is_believed(@position.turns, pass)
        and any group: Group { @is_to_blame(group) and group.made(pass) })
  }

  shortfalls = @shortfalls()
  @passes.filter(pass => shortfalls.any(tally => tally.group.made(pass)))
}

// Says whether a holder could have a hidden tile, and if not, why not.
pub fn Chart.verdict(self, tile: Tile, holder: Holder) -> Verdict {
  if @passes.first_where(pass => denies(pass, tile, holder)) is some(pass) { return :passed(pass) }
  if share(@position, holder) == 0 { return :no_tiles_left }

  // Counting from passes that can't all be true could prove anything.
  if @shortfall() is not none { return :possible }
  for tally in @tallies {
    if tally.candidates == tally.held
        and not tally.group.has(holder)
        and is_candidate(@passes, tile, tally.group) {
      return :counted_out(tally)
    }
  }

  :possible
}

pub fn Chart.holders(self, tile: Tile) -> List<Holder> {
  claim every holder: Holder { result.has(holder) == (@verdict(tile, holder) == :possible) }

  Holder.all.filter(holder => @verdict(tile, holder) == :possible)
}

// Whether a holder is crossed off a hidden tile by a pass that's in doubt.
pub fn Chart.is_doubted(self, tile: Tile, holder: Holder) -> Bool {
  claim result == any pass in @doubted_passes() {
    holder.seat == pass.seat and (tile.has(pass.ends.left) or tile.has(pass.ends.right))
  }

  // The pass that's given as the reason is itself in doubt.
  claim result == (@verdict(tile, holder) is :passed(pass) and @doubted_passes().has(pass))

  @doubted_passes().any(pass => denies(pass, tile, holder))
}

// The holder that a hidden tile is known to have. Passes that can't all be true settle nothing.
pub fn Chart.certain_holder(self, tile: Tile) -> Holder? {
  if @shortfall() is none and @holders(tile) is [only] { only } else { none }
}

// Whether a holder could have all of these hidden tiles at once. Each may be possible by itself,
// and yet together they may take more of some other group's candidates than it can spare.
pub fn Chart.could_hold(self, holder: Holder, tiles: [Tile]) -> Bool {
  claim result == @has_room(holder, tiles)

  tiles.size <= share(@position, holder)
    and not tiles.any(tile => @passes.any(pass => denies(pass, tile, holder)))
    and @tallies.all(
      tally => tally.group.has(holder)
        or tiles.count(tile => is_candidate(@passes, tile, tally.group))
          <= tally.candidates - tally.held
    )
}

pub spec fn Chart.has_room(self, holder: Holder, tiles: [Tile]) -> Bool {
  tiles.size <= share(@position, holder)
    and (every tile in tiles { @is_open(tile, holder) })
    and every group: Group {
      group.has(holder) or tiles.count(tile => is_candidate(@passes, tile, group)) <= @spare(group)
    }
}

pub spec fn Chart.is_open(self, tile: Tile, holder: Holder) -> Bool {
  not @passes.any(pass => denies(pass, tile, holder))
}

// How many of its candidates a group can do without.
pub spec fn Chart.spare(self, group: Group) -> Int {
  tally = tally_of(@position, @passes, group)
  tally.candidates - tally.held
}

// The numbers that a seat has passed on, in the passes that are still believed.
pub fn Chart.passed_numbers(self, seat: Seat) -> List<Pips> {
  claim every pips: Pips {
    result.has(pips) == any pass: Pass {
      is_believed(@position.turns, pass)
        and pass.seat == seat
        and (pass.ends.left == pips or pass.ends.right == pips)
    }
  }

  numbers.filter(pips => @passes.any(pass => pass.seat == seat and pass.ends.has(pips)))
}

// A pass crosses its seat off every tile that shows either of the open numbers.
pub proof fn a_pass_rules_out(chart: Chart, pass: Pass, tile: Tile, holder: Holder) {
  require is_believed(chart.position.turns, pass), holder.seat == pass.seat
  require tile.has(pass.ends.left) or tile.has(pass.ends.right)
  claim chart.verdict(tile, holder) is :passed(_)
}

// Each player has ten tiles, less those that they've played, and fifteen stay asleep.
pub proof fn shares_follow_the_deal(position: Position, seat: Seat, holder: Holder) {
  claim position.tiles_left(seat)
    == 10 - position.turns.count(turn => turn.seat == seat and turn.act is :played(_))
  claim share(position, holder) == match holder {
    :east => position.tiles_left(:east)
    :north => position.tiles_left(:north)
    :west => position.tiles_left(:west)
    :asleep => 15
  }
}

// The reason that's given for a cross is true.
pub proof fn reasons_are_true(chart: Chart, tile: Tile, holder: Holder) {
  spec verdict = chart.verdict(tile, holder)
  claim match verdict {
    :possible => true
    :no_tiles_left => holder.seat is some(seat) and chart.position.tiles_left(seat) == 0
    :passed(pass) => is_believed(chart.position.turns, pass)
      and holder.seat == pass.seat
      and (tile.has(pass.ends.left) or tile.has(pass.ends.right))
    :counted_out(tally) => tally == tally_of(chart.position, chart.passes, tally.group)
      and tally.held == tally.candidates
      and is_candidate(chart.passes, tile, tally.group)
      and not tally.group.has(holder)
  }

  // Nothing is counted from passes that can't all be true.
  claim if chart.shortfall() is not none { verdict is not :counted_out(_) }
}
