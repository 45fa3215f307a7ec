import test_tabs { open_tab, wait }

with test_tabs

test "a replay runs to the end, starts over from there, and stops when someone steps" {
  tab = open_tab("/")
  tab.type("Move", "46")
  tab.click("Replay")
  wait(10s)
  expect tab.is_visible("48 / 48")

  tab.click("Replay")
  wait(5s)
  tab.click("Previous move")
  wait(10s)
  expect tab.is_visible("2 / 48")
}
