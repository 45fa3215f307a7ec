// The page has to show the moment that it's rewound to, and no claim says what a view draws.
import test_tabs { BrowserTab, css }
import ../rules/chart { Chart }
import ../rules/games { east_is_cornered, nines_record, play_out }
import ../rules/position { Position }
import ../rules/record { Record }
import ../rules/samples
import ../rules/seat { Seat, others }
import ../steps { expect_just, inspect, open_record, tiles_in }

with test_tabs

// Between them, these have counting, a false pass, passes that can't all be true, and both endings.
type Hand = blocked | false_pass | shortfall

fn Hand.record(self) -> Record {
  match self {
    :blocked => samples.blocked
    :false_pass => samples.false_pass
    :shortfall => nines_record("{east_is_cornered} 43 32 92 24")
  }
}

// Finds a hidden tile that would give it away if one chart were drawn in place of the other.
fn telltale(chart: Chart, other: Chart) -> Tile {
  hidden = chart.position.hidden
  differs = hidden.first_where(tile => chart.holders(tile) != other.holders(tile))
  differs else hidden.first_where(tile => not other.position.hidden.has(tile)) else hidden[0]
}

// The list of moves, the flags, the disputes and the mark on South's choice do look ahead.
const parts_without_hindsight: List<Text> = [
  ".board",
  ".board .to-move",
  ".board .backs i",
  ".board .hand .domino",
  ".board .laid",
  ".knowledge",
  ".knowledge .crossed",
  ".knowledge .doubted",
  ".knowledge .changed",
  ".knowledge .cell[data-holder]",
  ".story :is(h2, p, .settled)",
  ".choices td:not(:first-child)",
]

// Goes back through a hand in two browsers. One rewinds, and the other takes each move back for
// good.
fn expect_no_hindsight(whole: Record, look_at: fn(BrowserTab, Int)) {
  (rewound, cut) = (open_record(whole), open_record(whole, browser: "other"))
  for at in reverse 0..whole.moves.size {
    rewound.type("Move", "{at}")
    cut.type("Move", "{at + 1}")
    cut.click("Take back the last move")
    if whole.disputed_steps().has(at) { cut.click("Delete") }
    for tab in [rewound, cut] { look_at(tab, at) }

    for part in parts_without_hindsight {
      expect (at, part, rewound.texts(css(part))) == (at, part, cut.texts(css(part)))
    }
  }
}

test "a rewound hand shows what it would if the later moves had never been entered" {
  set_time_limit(240s)
  whole = each(Hand.blocked, :false_pass, :shortfall).record()
  expect_no_hindsight(whole, (tab, at) => {
    inspect(tab, telltale(whole.chart_at(at), whole.chart_at(at + 1)))
    expect tab.count(css(".case")) == 4
  })
}

test "the table of numbers knows nothing of the later moves either" {
  set_time_limit(240s)
  expect_no_hindsight(Hand.shortfall.record(), (tab, _) => {
    if tab.count(css(".numbers")) == 0 { tab.click("Number by number") }
  })
}

test "the page draws the chart of just the moves so far, at every step" {
  set_time_limit(240s)
  whole = each(Hand.blocked, :false_pass, :shortfall).record()
  tab = open_record(whole)
  var so_far = Position(whole.dealt, whole.opener)
  for at, move in whole.moves {
    before = Chart(so_far)
    so_far.make(move)
    now = Chart(so_far)
    tab.type("Move", "{at + 1}")
    expect_crosses(tab, now)
    expect_rings(tab, before, now)
    expect_table(tab, so_far)
    expect_passed_numbers(tab, now)
    expect_cases(tab, now, telltale(now, before))
  }
}

fn expect_crosses(tab: BrowserTab, chart: Chart) {
  hidden = chart.position.hidden
  expect tab.count(css(".cell .letter")) == 4 * hidden.size
  for holder in Holder.all {
    crossed = hidden.filter(tile => not chart.holders(tile).has(holder))
    expect_just(tab, crossed, " .crossed[data-holder={holder.name}]")
  }
}

// A tile is ringed if it has just been laid, or has gained or lost a cross.
fn expect_rings(tab: BrowserTab, before: Chart, now: Chart) {
  var ringed = now.position.hidden.filter(tile => before.holders(tile) != now.holders(tile))
  if now.position.turns.last()?.tile() is some(laid) { ringed.push(laid) }

  expect_just(tab, ringed, ".changed")
}

fn expect_table(tab: BrowserTab, seen: Position) {
  left = Seat.all.map(seat => seen.tiles_left(seat))
  expect tab.texts(css(".ledger b")) == (left + [15, 40 - left.sum()]).map(count => "{count}")
  expect tab.count(css(".board .laid")) == 40 - left.sum()
  for at, seat in Seat.all {
    expect tab.count(css(".player[data-holder={seat.name}] :is(.domino, .backs i)")) == left[at]
  }

  ends = seen.ends else panic("a tile is down")
  expect tab.texts(css(".ends"))
    == ["Open: {min(ends.left, ends.right)} and {max(ends.left, ends.right)}"]
}

fn expect_passed_numbers(tab: BrowserTab, chart: Chart) {
  for seat in Seat.all {
    passed = chart.passed_numbers(seat).map(pips => "{pips}").join(" ")
    shown = tab.texts(css(".player[data-holder={seat.name}] .lacks")).join("")
    expect shown == if passed.is_empty() { "" } else { "Passed on {passed}" }
  }
}

fn expect_cases(tab: BrowserTab, chart: Chart, tile: Tile) {
  inspect(tab, tile)
  reasons = tab.texts(css(".case .reason"))
  for at, holder in Holder.all {
    verdict = chart.verdict(tile, holder)
    expect tab.count(css(".case[data-holder={holder.name}] .crossed")) == Int(verdict != :possible)
    expect match verdict {
      :possible if Odds.from(chart) is some(odds) =>
        reasons[at] == "{odds.holds(holder, tile).percent()}%"
      :possible => reasons[at] == "Possible"
      :no_tiles_left => reasons[at] == "Has no tiles left"
      :passed(pass) => reasons[at].starts_with("Move {pass.at + 1}: ")
      :counted_out(tally) => reasons[at].contains("make up the {tally.held} held")
    }
  }
}

// Only its label says that a move is in doubt, if turned-up tiles have flagged it too.
const moves_in_doubt = ".entry[aria-label*='in doubt']"

// These have the players' names, but not their letters.
const parts_of_a_view: List<Text> = [
  ".board :is(b, .pip-count, .lacks, .ends, .opening)",
  ".board .to-move b",
  ".ledger :is(.count, .total)",
  ".story :is(h2, p, b)",
  ".choices :is(h2, th, td)",
  ".inspector :is(b, .reason)",
  ".numbers :is(th, td)",
  moves_in_doubt,
]

// Every tile's label on the chart, with the letters under it left out.
fn chart_labels(tab: BrowserTab, player: Seat) -> Text {
  letters = others.map(seat => "SENW"[(Int(player) + Int(seat)) % 4..][..1]).join("")
  line = tab.screen().lines().first_where(it => it.starts_with("[0-0: ")) else panic("no chart")
  line.replace(": {letters}z", "")
}

test "each seat shows what the page would with that player entered as South" {
  set_time_limit(240s)

  // In this hand, passes are in doubt from every seat but South's.
  game = play_out(22, lie_percent: 15)
  player = each(Seat.east, :north, :west)
  names: [Text; 4] = ["Ana", "Beny", "Celia", "Dago"]
  real = [0, 1, 2, 3].map(at => (Int(player) + at) % 4)
  entered = Record {
    ..game.entered_by(player),
    names: [names[real[0]], names[real[1]], names[real[2]], names[real[3]]],
  }

  seated = open_record(Record { ..game.turned_up(), names })
  south = open_record(entered, browser: "other")
  seated.click("{names[Int(player)]}'s seat")
  expect seated.count(css(moves_in_doubt)) > 0 and game.record().doubted_turns().is_empty()

  // Between them, the three seats try every step, and each tries its last.
  for at in 0..=game.moves.size {
    if at % 3 != Int(player) % 3 and at != game.moves.size { continue }
    for tab in [seated, south] {
      tab.type("Move", "{at}")
      inspect(tab, entered.position_at(at).hidden[at % 15])
    }

    expect chart_labels(seated, player) == chart_labels(south, :south)
    expect tiles_in(seated, ".board .hand") == tiles_in(south, ".board .hand")
    expect_same_view(seated, south, real)
  }

  for tab in [seated, south] { tab.click("Number by number") }
  for at in [0, 20, game.moves.size] {
    for tab in [seated, south] { tab.type("Move", "{at}") }
    expect_same_view(seated, south, real)
  }
}

// Whoever is in the seat `at` for `south` has the color of the seat `real[at]` for `seated`.
fn expect_same_view(seated: BrowserTab, south: BrowserTab, real: [Int]) {
  for part in parts_of_a_view {
    expect (part, seated.texts(css(part))) == (part, south.texts(css(part)))
  }

  for at, seat in Seat.all {
    (ours, theirs) = ("[data-holder={Seat.all[real[at]].name}]", "[data-holder={seat.name}]")
    for part in [
      ".cell*",
      ".cell .crossed*",
      ".case*",
      ":is(.choices, .numbers) *",
      ".player* .backs i",
    ] {
      expect seated.count(css(part.replace("*", ours)))
        == south.count(css(part.replace("*", theirs)))
    }
  }
}
