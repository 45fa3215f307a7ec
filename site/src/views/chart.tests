import test_tabs { BrowserTab, css }
import ../rules/chart { Chart }
import ../rules/games { nines_record, north_and_west_are_short, north_is_doubted, two_are_short }
import ../rules/position { Position }
import ../rules/seat { Seat, others }
import ../steps { cell, inspect, open_record }

with test_tabs

const key_to_doubt = "This cross rests on a pass that's in doubt, so it may be wrong."

// Gives East's, North's and West's crosses, and how many of each are in doubt.
fn crosses(tab: BrowserTab, within: Str = ".cell") -> List<(Int, Int)> {
  others.map(seat => {
    cross = "{within} .crossed[data-holder={seat.name}]"
    (tab.count(css(cross)), tab.count(css("{cross}.doubted")))
  })
}

test "a cross that rests on a pass in doubt is marked, in the chart, its label and its reason" {
  tab = open_record(north_is_doubted())
  tab.type("Move", "9")
  expect crosses(tab) == [(24, 0), (26, 0), (0, 0)] and not tab.is_visible(key_to_doubt)

  tab.click("Next move")
  expect crosses(tab) == [(24, 0), (33, 33), (0, 0)]
  expect tab.has_text(css(".key"), key_to_doubt) and tab.count(css(".key .doubted")) == 1
  expect tab.is_visible("5-5: East, West, or Asleep. The cross for North is in doubt.")
  inspect(tab, Tile(5, 5))
  expect tab.texts(css(".case[data-holder=north] .reason"))
    == ["Move 2: North passes on 5 and 9, in doubt"]

  tab.click("Next move")
  expect crosses(tab) == [(24, 0), (33, 33), (12, 0)]
  expect crosses(tab, within: cell(Tile(0, 0))) == [(1, 0), (1, 1), (1, 0)]
  expect tab.is_visible("0-0: Asleep. The cross for North is in doubt.")
  expect tab.attribute(css(cell(Tile(0, 0))), "data-holder") is none
  expect tab.count(css(".settled")) == 0
}

test "once a play has shown which passes were false, no cross is in doubt" {
  tab = open_record(north_is_doubted())
  tab.type("Move", "13")
  expect tab.has_text(css(".key"), key_to_doubt)

  tab.click("Next move")
  expect crosses(tab) == [(23, 0), (14, 0), (11, 0)]
  expect not tab.has_text(css(".key"), key_to_doubt) and tab.count(css(".key .doubted")) == 0
  inspect(tab, Tile(2, 2))
  expect tab.texts(css(".case[data-holder=north] .reason")) == ["Move 6: North passes on 1 and 2"]
}

// The hidden tiles that a seat has passed on, in a pass that's in doubt.
fn doubted_tiles(chart: Chart, seat: Seat) -> List<Tile> {
  passes = chart.doubted_passes().filter(pass => pass.seat == seat)
  chart.position.hidden.filter(tile => passes.any(pass => pass.ends.accept(tile)))
}

fn expect_just(tab: BrowserTab, wanted: [Tile], part: Str) {
  cells = wanted.map(cell).join(", ")
  expect tab.count(css(".cell{part}")) == wanted.size
  expect wanted.is_empty() or tab.count(css(":is({cells}){part}")) == wanted.size
}

test "at every step, a cross is marked exactly when its pass is in doubt at that step" {
  set_time_limit(240s)
  whole = each(north_is_doubted(), nines_record(two_are_short), north_and_west_are_short())
  tab = open_record(whole)
  var so_far = Position(whole.dealt, whole.opener)
  for at, move in whole.moves {
    so_far.make(move)
    now = Chart(so_far)
    tab.type("Move", "{at + 1}")
    picked = so_far.hidden[at % so_far.hidden.size]
    inspect(tab, picked)

    var marks = 0
    for holder in Holder.all {
      seat = holder.seat else continue
      (doubted, its) = (doubted_tiles(now, seat), "[data-holder={seat.name}]")
      marks += doubted.size
      expect_just(tab, doubted, " .crossed.doubted{its}")
      expect tab.has_text(css(".case{its} .reason"), "in doubt") == doubted.has(picked)
      expect tab.count(css(".case{its} .doubted")) == Int(doubted.has(picked))

      warning = (tab.attribute(css(cell(picked)), "aria-label") else "").cut('.').1 else ""
      expect warning.lower_ascii().contains(seat.name) == doubted.has(picked)
    }

    expect tab.count(css(".cell .doubted")) == marks
    labeled = so_far.hidden.filter(tile => others.any(it => doubted_tiles(now, it).has(tile)))
    expect_just(tab, labeled, "[aria-label$=' in doubt.']")

    tab.click("Close")
    expect tab.has_text(css(".key"), key_to_doubt) == (marks > 0)
  }
}
