import test_tabs { css, open_tab }
import ./rules/games { saturday, tiles }
import ./rules/tile { Tile }
import ./steps { expect_just, inspect, open_at_end, pick }

with test_tabs

test "the example in README.md runs as it's shown" {
  tab = open_tab("/")
  tab.click("New hand")
  for tile in "3-0 3-2 4-0 4-4 5-5 6-6 8-2 9-4 9-7 9-9".split(' ') { pick(tab, tile) }
  expect tab.has_text(css("label:has(#written-moves)"), "Plays and passes")
  tab.type(css("#written-moves"), "99 91 11 17 94 p")
  tab.click("Save")
  expect tab.texts(css(".story :is(h2, p)"))
    == ["Move 6: East passes on 4 and 7", "That crosses East off 14 hidden tiles."]
  crossed = tiles("41 42 43 54 64 84 70 72 73 74 75 76 77 87")
  expect_just(tab, crossed, " .crossed[data-holder=east]")

  inspect(tab, Tile(8, 7))
  expect tab.texts(css(".reason")) == ["Move 6: East passes on 4 and 7", "27%", "27%", "45%"]
  tab.press("left")
  expect tab.is_visible("5 / 6") and tab.count(css(".cell .crossed")) == 0
}

test "a pass crosses its seat off the chart, and rewinding brings it back" {
  tab = open_tab("/")
  tab.type("Move", "6")
  expect tab.is_visible("8-7: Ibrahim, Omara, or Asleep")
  expect tab.texts(css("[aria-label^='8-7:'] .crossed")) == ["E"]
  expect tab.count(css("[aria-label^='8-7:'] .pip")) == 15

  // Nineteen tiles show a 4 or a 7. Two of them are down, and Caridad has three.
  expect tab.count(css(".cell .crossed")) == 14
  tab.click("Previous move")
  expect tab.count(css(".cell .crossed")) == 0
  expect tab.is_visible("7-1: played by Omara") and tab.is_visible("9-7: Caridad")
}

test "all fifty-five tiles are accounted for at every step" {
  set_time_limit(120s)
  tab = open_tab("/")
  for step in 0..=48 {
    tab.type("Move", "{step}")
    expect tab.count(css(".cell")) == 55 and tab.texts(css(".total")) == ["= 55"]
    expect tab.texts(css(".ledger b")).sum(count => count.to_int() else 0) == 55
  }

  expect tab.texts(css(".ledger .count"))
    == ["Caridad 2", "Chucho 4", "Ibrahim 2", "Omara 1", "Asleep 15", "Played 31"]
}

test "the chart has every pip, and colors a tile only when its holder is known" {
  tab = open_tab("/")
  tab.type("Move", "28")
  expect tab.count(css(".cell .pip")) == 495

  // All three have passed on the 5-0, 8-1, 8-4 and 9-8.
  known = ["south", "east", "north", "west", "asleep"].map(
    holder => tab.count(css(".cell[data-holder={holder}]"))
  )
  expect known == [4, 7, 0, 0, 4]
}

test "the keys step through the hand, and stop at its ends" {
  tab = open_tab("/")
  for key in ["shift+left", "left", "right", "right"] { tab.press(key) }
  expect tab.is_visible("2 / 48")

  for key in ["shift+right", "right"] { tab.press(key) }
  expect tab.is_visible("48 / 48") and tab.is_disabled("Next move")
}

test "an arrow key does one thing, whichever control has the focus" {
  tab = open_tab("/")
  tab.press_in("Move", "right")
  expect tab.is_visible("25 / 48")

  tab.press_in("Tile by tile", "right")
  expect tab.count(css(".numbers")) == 1 and tab.is_visible("25 / 48")
}

test "the page fits a phone" {
  set_time_limit(120s)
  tab = open_tab("/")
  tab.resize(360, 740)
  expect not tab.overflows_horizontally(css("html"))
  tab.click("New hand")
  expect not tab.overflows_horizontally(css("dialog"))
}

test "nothing that's done at random breaks the page" {
  set_time_limit(120s)
  open_tab("/").run_random_steps(80)
}

test "the page can be read in Spanish, and back in English" {
  tab = open_tab("/")
  tab.click("Español")
  expect tab.texts(css(".story h2")) == ["Jugada 24: Omara juega 0-2"]
  expect tab.has_text(css(".story"), "Chucho tiene 8 fichas, y los pases dejan solo 8 posibles.")

  tab.click("English")
  expect tab.is_visible("New hand")
}

test "nothing that's done at random breaks a hand whose tiles are turned up" {
  set_time_limit(120s)
  tab = open_at_end(saturday())
  tab.click(each("Chucho's seat", "Correct Omara's tiles"))
  tab.run_random_steps(60)
}
