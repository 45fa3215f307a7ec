import test_tabs { BrowserTab, css }
import ../rules/games { north_is_doubted }
import ../rules/seat { others }
import ../steps { cell, inspect, open_record }

with test_tabs

const key_to_doubt = "This cross rests on a pass that's in doubt, so it may be wrong."

// Gives East's, North's and West's crosses, and how many of each are in doubt.
fn crosses(tab: BrowserTab, within: Str = ".cell") -> List<(Int, Int)> {
  others.map(seat => {
    cross = "{within} .crossed[data-holder={seat.name}]"
    (tab.count(css(cross)), tab.count(css("{cross}.doubted")))
  })
}

test "a cross that rests on a pass in doubt is marked, in the chart, its label and its reason" {
  tab = open_record(north_is_doubted())
  tab.type("Move", "9")
  expect crosses(tab) == [(24, 0), (26, 0), (0, 0)] and not tab.is_visible(key_to_doubt)

  tab.click("Next move")
  expect crosses(tab) == [(24, 0), (33, 33), (0, 0)]
  expect tab.has_text(css(".key"), key_to_doubt) and tab.count(css(".key .doubted")) == 1
  expect tab.is_visible("5-5: East, West, or Asleep. The cross for North is in doubt.")
  inspect(tab, Tile(5, 5))
  expect tab.texts(css(".case[data-holder=north] .reason"))
    == ["Move 2: North passes on 5 and 9, in doubt"]

  tab.click("Next move")
  expect crosses(tab) == [(24, 0), (33, 33), (12, 0)]
  expect crosses(tab, within: cell(Tile(0, 0))) == [(1, 0), (1, 1), (1, 0)]
  expect tab.is_visible("0-0: Asleep. The cross for North is in doubt.")
  expect tab.attribute(css(cell(Tile(0, 0))), "data-holder") is none
  expect tab.count(css(".settled")) == 0
}

test "once a play has shown which passes were false, no cross is in doubt" {
  tab = open_record(north_is_doubted())
  tab.type("Move", "13")
  expect tab.has_text(css(".key"), key_to_doubt)

  tab.click("Next move")
  expect crosses(tab) == [(23, 0), (14, 0), (11, 0)]
  expect not tab.has_text(css(".key"), key_to_doubt) and tab.count(css(".key .doubted")) == 0
  inspect(tab, Tile(2, 2))
  expect tab.texts(css(".case[data-holder=north] .reason")) == ["Move 6: North passes on 1 and 2"]
}
