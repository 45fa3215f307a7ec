// What each step keeps of someone's place, and what it sets afresh.
import test_tabs { css, open_tab, wait }
import ../steps { choose_hand, dispute_move, open_with_omaras_tile, whereabouts }

with test_tabs

test "a replay runs to the end, starts over from there, and stops when someone steps" {
  tab = open_tab("/")
  tab.type("Move", "46")
  tab.click("Replay")
  wait(10s)
  expect tab.is_visible("48 / 48")

  tab.click("Replay")
  wait(5s)
  tab.click("Previous move")
  wait(10s)
  expect tab.is_visible("2 / 48")
}

test "a replay goes on through a change of seat, until it's paused" {
  tab = open_tab("/")
  choose_hand(tab, "El pase de Lázaro")
  tab.type("Move", "8")
  tab.click("Replay")
  wait(2s)
  expect tab.is_visible("9 / 44")

  tab.click("Lázaro's seat")
  wait(2s)
  expect tab.is_visible("10 / 44")
  tab.click("Pause")
  wait(4s)
  expect whereabouts(tab) == ["El pase de Lázaro", "10 / 44", "Lázaro"]
}

test "settling a dispute keeps the step and the seat" {
  tab = open_with_omaras_tile()
  tab.click("Omara's seat")
  dispute_move(tab, 44, "¿Por qué trancó?")
  for button in ["Settled", "Delete"] { tab.click(button) }
  expect whereabouts(tab) == ["El tranque del sábado", "43 / 48", "Omara"]
  expect tab.texts(css(".disputes button")) == ["Before 25: Caridad plays 2-8"]
}

test "a correction goes back to the hand's first step, and keeps the seat and the switch" {
  tab = open_with_omaras_tile()
  tab.click("Omara's seat")
  tab.type("Move", "40")
  for button in ["Show who really held it", "Edit this hand"] { tab.click(button) }
  tab.type("Title", "Domingo")
  tab.click("Save")
  expect whereabouts(tab) == ["Domingo", "24 / 48", "Omara"]
  expect tab.is_checked("Show who really held it")
}

test "the chart that's picked outlasts a change of hand, but not a reload" {
  tab = open_tab("/")
  tab.click("Number by number")
  choose_hand(tab, "El pase de Lázaro")
  expect tab.count(css(".numbers")) == 1 and tab.count(css(".cell")) == 0

  tab.reload()
  expect tab.texts(css("#hands")) == ["El pase de Lázaro"]
  expect tab.count(css(".numbers")) == 0 and tab.count(css(".cell")) == 55
}
