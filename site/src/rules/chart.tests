import ./games { after, east_is_cornered, nines, play_out }
import ./position { Ends }
import ./seat { others }

test "before any pass, a hidden tile could be anywhere" {
  chart = Chart(after(nines, "95 53"))
  for tile in chart.position.hidden { expect chart.holders(tile) == Holder.all }
}

test "a pass crosses one seat off both open numbers" {
  chart = Chart(after(nines, "95 53 32 21 97 p"))
  pass = Pass { at: 5, seat: :east, ends: Ends { left: 7, right: 1 } }
  expect chart.verdict(Tile(7, 4), :east) == :passed(pass)
  expect chart.holders(Tile(1, 0)) == [:north, :west, :asleep]
  expect chart.holders(Tile(4, 0)) == Holder.all
}

test "a pass counts until the play that contradicts it, and then for neither number" {
  expect not Chart(after(nines, "95 53 32 21 97 p 11 10 09")).holders(Tile(6, 1)).has(:east)
  expect Chart(after(nines, "95 53 32 21 97 p 11 10 09 74")).holders(Tile(6, 1)).has(:east)
}

test "a seat with as many tiles as candidates holds them all" {
  chart = Chart(after(nines, east_is_cornered))
  tally = Tally { group: Group { east: true }, held: 10, candidates: 10 }
  expect chart.holders(Tile(3, 1)) == [:east]
  expect chart.verdict(Tile(3, 1), :asleep) == :counted_out(tally)
}

test "passes that leave a seat too few tiles are reported, and nothing is counted from them" {
  chart = Chart(after(nines, east_is_cornered.replace("94", "93")))
  expect chart.shortfall() == Tally { group: Group { east: true }, held: 10, candidates: 6 }
  expect chart.holders(Tile(2, 1)) == Holder.all
}

test "in an honest hand, the real holder is never crossed off" (seed: u32) {
  game = play_out(seed)
  for position in game.positions {
    chart = Chart(position)
    for tile in position.hidden {
      expect chart.holders(tile).any(holder => holder.seat == game.owners.get(tile))
    }
  }
}

// The model does no counting. It hands out the tiles one at a time, moving others to make room.
data Model { allowed: List<List<Holder>>, shares: List<Int>, given: List<Holder?> }

fn Model.give(edit self, tile: Int, edit tried: Set<Holder>) -> Bool {
  for holder in copy @allowed[tile] {
    if tried.has(holder) { continue }
    tried.add(holder)
    held = List.filled_by(@given.size, at => at).filter(at => @given[at] == holder)
    var has_room = held.size < @shares[Int(holder)]
    for other in held { has_room = has_room or @give(other, edit tried) }

    if has_room {
      @given[tile] = holder
      return true
    }
  }

  false
}

fn can_deal(chart: Chart, fixed: (Tile, Holder)? = none, trusted: [Seat] = others) -> Bool {
  passes = chart.passes.filter(pass => trusted.has(pass.seat))
  allowed = chart.position.hidden.map(tile => Holder.all.filter(holder => {
    if fixed is some((it, its_holder)) and it == tile and its_holder != holder { return false }
    not passes.any(pass => holder.seat == pass.seat and pass.ends.accept(tile))
  }))

  shares = Holder.all.map(holder => share(chart.position, holder))
  var model = Model { allowed, shares, given: List.filled(allowed.size, none) }
  for tile in 0..allowed.size {
    var tried = Set<Holder>()
    if not model.give(tile, edit tried) { return false }
  }

  true
}

test "a holder is left standing exactly when some whole deal gives it the tile" {
  set_time_limit(120s)
  var counted_out = 0, impossible = 0
  for seed in 0..300 {
    game = play_out(u32(seed), lie_percent: seed % 3 * 10)
    for position in game.positions[max(0, game.positions.size - 6)..] {
      chart = Chart(position)
      expect can_deal(chart) == (chart.shortfall() is none)
      if chart.shortfall() is not none {
        impossible += 1
        continue
      }

      for tile in position.hidden {
        expect chart.holders(tile) == Holder.all.filter(it => can_deal(chart, (tile, it)))
        counted_out += Holder.all.count(it => chart.verdict(tile, it) is :counted_out(_))
      }
    }
  }

  // These hands have to reach the rare cases, or the comparison would show little.
  expect counted_out > 20 and impossible > 20
}

test "a holder is certain exactly when some deal gives it the tile, and none gives it to another" {
  set_time_limit(120s)
  var certain = 0, unfounded = 0
  for seed in 0..200 {
    game = play_out(u32(seed), lie_percent: seed % 4 * 10)
    chart = Chart(game.positions[game.moves.size])
    for tile in chart.position.hidden {
      holders = Holder.all.filter(holder => can_deal(chart, (tile, holder)))
      expect chart.certain_holder(tile) == if holders is [only] { some(only) } else { none }
      certain += Int(holders.size == 1)
      unfounded += Int(holders.is_empty() and chart.holders(tile).size == 1)
    }
  }

  expect certain > 20 and unfounded > 20
}

// Lists each set of players whose passes no deal fits, unless any one of them is let off.
fn culprits(chart: Chart) -> List<List<Seat>> {
  sets = List.filled_by(8, bits => others.filter(seat => ((bits >> (Int(seat) - 1)) & 1) == 1))
  sets.filter(
    seats => not can_deal(chart, trusted: seats)
      and seats.all(let_off => can_deal(chart, trusted: seats.filter(seat => seat != let_off)))
  )
}

test "a pass is doubted exactly when its player is among those whose passes no deal fits" {
  set_time_limit(120s)
  var together = 0, several = 0, bystanders = 0
  for seed in 0..1500 {
    game = play_out(u32(seed), lie_percent: 10 + seed % 4 * 10)
    for position in game.positions {
      chart = Chart(position)
      found = if can_deal(chart) { [] } else { culprits(chart) }
      doubted = chart.passes.filter(pass => found.any(seats => seats.has(pass.seat)))
      expect chart.doubted_passes() == doubted and chart.shortfalls().size == found.size

      if found.is_empty() { continue }
      together += found.count(seats => seats.size > 1)
      several += Int(found.size > 1)
      bystanders += Int(chart.passes.any(pass => pass.seat != :south and not doubted.has(pass)))
    }
  }

  // These hands have to reach the rare cases too.
  expect together > 0 and several > 0 and bystanders > 0
}

test "a move has a question mark exactly when it makes new culprits, or is a pass of a culprit's" {
  set_time_limit(120s)
  var narrowed = 0
  for seed in 0..1500 {
    game = play_out(u32(seed), lie_percent: 10 + seed % 4 * 10)
    var marked = Set<Int>(), before = List<List<Seat>>()
    for at, position in game.positions[1..] {
      chart = Chart(position)
      found = if chart.shortfall() is none { [] } else { culprits(chart) }
      for seats in found {
        for pass in chart.passes.filter(it => seats.has(it.seat)) { marked.add(pass.at) }

        if before.has(seats) { continue }
        marked.add(at)
        narrowed += Int(
          game.moves[at] != :pass and before.any(it => seats.all(seat => it.has(seat)))
        )
      }

      before = found
    }

    expect (seed, game.record().doubted_turns()) == (seed, marked)
  }

  expect narrowed > 0
}
