import test_tabs { css, open_tab }
import ../steps { open_nines }

with test_tabs

test "each number's ten tiles are counted, with each player's chance of holding one" {
  tab = open_tab("/")
  tab.type("Move", "27")
  tab.click("Number by number")

  // Chucho has the 0-0 and the 6-0, and Ibrahim has just passed on blanks. So the 5-0 is one of
  // Omara's four tiles, or of the fifteen that are asleep.
  expect tab.texts(css(".numbers tbody td"))[..7] == ["0", "5", "2", "3", "100%", "0%", "21%"]
  expect tab.count(css(".numbers tbody tr")) == 10
}

test "South's choices are listed on South's turn, with the one that was made" {
  tab = open_tab("/")
  tab.type("Move", "24")

  // Ibrahim has four of 23 tiles, of which 10, 6, 10 and 4 would answer these plays.
  expect tab.texts(css(".choices td:nth-child(2)")) == ["2 · 3", "0 · 3", "2 · 4", "0 · 8"]
  expect tab.texts(css(".choices [data-holder=north]")) == ["92%", "73%", "92%", "56%"]
  expect tab.texts(css(".choices [data-holder=east]")) == ["100%", "100%", "100%", "100%"]
  expect tab.attribute(css(".choice:has(.badge) svg"), "aria-label") == "2-8"

  tab.click("Next move")
  expect tab.count(css(".choices")) == 0
}

test "each player has their own chance of answering a choice" {
  // After the 9-3, only a three will do. West has passed on those, and eight of the 43 hidden tiles
  // have one. East has nine of the 33 that West doesn't, and misses all eight 5.3% of the time.
  tab = open_nines("95 55 53 p")
  expect tab.texts(css(".choices tr:has([aria-label='9-3']) .meter")) == ["95%", "95%", "0%"]
}
