import test_tabs { BrowserTab, css, open_tab }
import ../rules/chart { Chart }
import ../rules/games {
  nines_record, north_and_west_are_short, north_is_doubted, saturday, turned_up, two_are_short,
}
import ../rules/position { Position }
import ../rules/seat { Seat, others }
import ../steps {
  cell, choose_hand, expect_just, inspect, open_at_end, open_record, shared_address, tiles_shown,
}

with test_tabs

const key_to_doubt = "This cross rests on a pass that's in doubt, so it may be wrong."

// Gives East's, North's and West's crosses, and how many of each are in doubt.
fn crosses(tab: BrowserTab, within: Str = ".cell") -> List<(Int, Int)> {
  others.map(seat => {
    cross = "{within} .crossed[data-holder={seat.name}]"
    (tab.count(css(cross)), tab.count(css("{cross}.doubted")))
  })
}

test "a cross that rests on a pass in doubt is marked, in the chart, its label and its reason" {
  tab = open_record(north_is_doubted())
  tab.type("Move", "9")
  expect crosses(tab) == [(24, 0), (26, 0), (0, 0)] and not tab.is_visible(key_to_doubt)

  tab.click("Next move")
  expect crosses(tab) == [(24, 0), (33, 33), (0, 0)]
  expect tab.has_text(css(".key"), key_to_doubt) and tab.count(css(".key .doubted")) == 1
  expect tab.is_visible("5-5: East, West, or Asleep. The cross for North is in doubt.")
  inspect(tab, Tile(5, 5))
  expect tab.texts(css(".case[data-holder=north] .reason"))
    == ["Move 2: North passes on 5 and 9, in doubt"]

  tab.click("Next move")
  expect crosses(tab) == [(24, 0), (33, 33), (12, 0)]
  expect crosses(tab, within: cell(Tile(0, 0))) == [(1, 0), (1, 1), (1, 0)]
  expect tab.is_visible("0-0: Asleep. The cross for North is in doubt.")
  expect tab.attribute(css(cell(Tile(0, 0))), "data-holder") is none
  expect tab.count(css(".settled")) == 0
}

test "once a play has shown which passes were false, no cross is in doubt" {
  tab = open_record(north_is_doubted())
  tab.type("Move", "13")
  expect tab.has_text(css(".key"), key_to_doubt)

  tab.click("Next move")
  expect crosses(tab) == [(23, 0), (14, 0), (11, 0)]
  expect not tab.has_text(css(".key"), key_to_doubt) and tab.count(css(".key .doubted")) == 0
  inspect(tab, Tile(2, 2))
  expect tab.texts(css(".case[data-holder=north] .reason")) == ["Move 6: North passes on 1 and 2"]
}

// The hidden tiles that a seat has passed on, in a pass that's in doubt.
fn doubted_tiles(chart: Chart, seat: Seat) -> List<Tile> {
  passes = chart.doubted_passes().filter(pass => pass.seat == seat)
  chart.position.hidden.filter(tile => passes.any(pass => pass.ends.accept(tile)))
}

test "at every step, a cross is marked exactly when its pass is in doubt at that step" {
  set_time_limit(240s)
  whole = each(north_is_doubted(), nines_record(two_are_short), north_and_west_are_short())
  tab = open_record(whole)
  var so_far = Position(whole.dealt, whole.opener)
  for at, move in whole.moves {
    so_far.make(move)
    now = Chart(so_far)
    tab.type("Move", "{at + 1}")
    picked = so_far.hidden[at % so_far.hidden.size]
    inspect(tab, picked)

    var marks = 0
    for holder in Holder.all {
      seat = holder.seat else continue
      (doubted, its) = (doubted_tiles(now, seat), "[data-holder={seat.name}]")
      marks += doubted.size
      expect_just(tab, doubted, " .crossed.doubted{its}")
      expect tab.has_text(css(".case{its} .reason"), "in doubt") == doubted.has(picked)
      expect tab.count(css(".case{its} .doubted")) == Int(doubted.has(picked))

      warning = (tab.attribute(css(cell(picked)), "aria-label") else "").cut('.').1 else ""
      expect warning.lower_ascii().contains(seat.name) == doubted.has(picked)
    }

    expect tab.count(css(".cell .doubted")) == marks
    labeled = so_far.hidden.filter(tile => others.any(it => doubted_tiles(now, it).has(tile)))
    expect_just(tab, labeled, "[aria-label$=' in doubt.']")

    tab.click("Close")
    expect tab.has_text(css(".key"), key_to_doubt) == (marks > 0)
  }
}

const the_switch = "Show who really held it"

// The tag under a tile, and the letter that it points to.
fn mark(tab: BrowserTab, tile: Tile) -> Text {
  tab.texts(css("{cell(tile)} :is(.real, .real-tag)")).join(" ")
}

test "the switch marks each real holder, and changes no odds" {
  set_time_limit(120s)
  tab = open_record(saturday())
  expect tab.is_visible("24 / 48") and tab.count(css(".real, .real-tag, .held, .truth")) == 0
  for (tile, letter, tag, truth) in [
    (Tile(9, 5), "W", "Omara", "Really Omara's."),
    (Tile(5, 3), "W", "Omara", "Really Omara's."),
    (Tile(2, 1), "z", "asleep", "Really asleep."),
  ] {
    inspect(tab, tile)
    odds = tab.texts(css(".reason"))
    expect odds[1..] == ["17%", "17%", "65%"]

    tab.click(the_switch)
    expect tab.texts(css(".reason")) == odds and mark(tab, tile) == "{letter} {tag}"
    expect tab.is_visible("{tile.name()}: Ibrahim, Omara, or Asleep. {truth}")
    expect tab.texts(css(".inspector :is(.held .letter, .truth)")) == [letter, truth]
    tab.click(the_switch)
  }

  // Thirty-one tiles are hidden, and Caridad's own and those that are down get no mark.
  for button in [the_switch, "Close"] { tab.click(button) }
  expect tab.count(css(".real-tag")) == 31 and tab.count(css(".cell .real")) == 31
  expect tab.count(css(".real[data-holder=asleep]")) == 15 and tab.count(css(".key .truth")) == 1
}

test "a real holder who's crossed off keeps the cross, from any seat" {
  set_time_limit(120s)
  tab = open_at_end(turned_up(saturday(), west: "98"))
  tab.click(each("Caridad's seat", "Ibrahim's seat"))
  before = (tab.texts(css(".cell .crossed")), tab.count(css(".cell[data-holder=asleep]")))
  expect tab.is_visible("9-8: Asleep")

  tab.click(the_switch)
  expect (tab.texts(css(".cell .crossed")), tab.count(css(".cell[data-holder=asleep]"))) == before
  expect tab.is_visible("9-8: Asleep. Really Omara's.") and mark(tab, Tile(9, 8)) == "W Omara"
  expect tab.count(css("{cell(Tile(9, 8))} .crossed.real[data-holder=west]")) == 1

  tab.click("Chucho's seat")
  expect mark(tab, Tile(4, 4)) == "S Caridad" and mark(tab, Tile(3, 3)) == ""
}

test "a tile isn't called asleep while anyone's are missing, and a link carries just the tiles" {
  set_time_limit(120s)
  tab = open_at_end(saturday())
  for button in [the_switch, "Omara's seat", "Clear Ibrahim's tiles", "Clear"] { tab.click(button) }
  tab.type("Move", "24")
  expect mark(tab, Tile(2, 1)) == "not known" and mark(tab, Tile(4, 3)) == "N Ibrahim"
  inspect(tab, Tile(2, 1))
  expect tab.texts(css(".inspector :is(.held .letter, .truth)"))
    == ["Its real holder is not known."]
  expect tab.name_of(css(cell(Tile(2, 1)))).ends_with("Asleep. Its real holder is not known.")

  friend = open_tab(shared_address(tab), browser: "friend")
  expect friend.texts(css(".player[data-side=south] b")) == ["Caridad"]
  expect not friend.is_checked(the_switch) and friend.count(css(".real-tag")) == 0
  friend.click("Last move")
  expect tiles_shown(friend) == ["3-0 4-4", "0-0 2-2 3-3 6-0", "", "5-3"]
}

test "in a hand that isn't over, the switch marks what was played later, beside any doubt" {
  tab = open_record(north_is_doubted())
  tab.type("Move", "11")
  tab.click(the_switch)
  expect tab.count(css(".cell .real")) == 2
  expect tab.is_visible("6-5: Asleep. The cross for North is in doubt. Really North's.")
}

test "each hand opens with the switch off" {
  tab = open_record(saturday())
  tab.click(the_switch)
  choose_hand(tab, "El pase de Lázaro")
  expect not tab.is_checked(the_switch) and tab.count(css(".real-tag")) == 0
}
