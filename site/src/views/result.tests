import test_tabs { BrowserTab, css }
import ../rules/games { saturday, turned_up }
import ../rules/samples
import ../steps { open_at_end, turn_up }

with test_tabs

fn result(tab: BrowserTab) -> (Text, Text) {
  (tab.texts(css(".result [role=status]")).join(""), tab.texts(css(".result .pips")).join(" "))
}

test "a blocked hand goes to the side of the player with the fewest pips, once all are known" {
  set_time_limit(120s)
  tab = open_at_end(turned_up(samples.blocked, east: "00 22 33 60", west: "53"))
  expect result(tab) == ("There's no result until the tiles of Ibrahim are turned up.", "")

  turn_up(tab, "Ibrahim", "4-1 4-2")
  expect result(tab) == ("Chucho and Omara win 22 points.", "11 16 11 8")
  expect tab.texts(css(".result .who b")) == ["Caridad", "Chucho", "Ibrahim", "Omara"]

  tab.click("Previous move")
  expect tab.count(css(".result")) == 0
}

test "nobody scores if opponents tie for the fewest pips" {
  expect result(open_at_end(turned_up(saturday(), north: "21 41")))
    == ("Opponents tie for the fewest pips, so nobody scores.", "11 16 8 8")
}

test "a hand with false passes is scored as it was played" {
  expect result(open_at_end(turned_up(saturday(), west: "98")))
    == ("Caridad and Ibrahim win 33 points.", "11 16 11 17")
}

test "the side that went out wins" {
  set_time_limit(120s)
  tab = open_at_end(samples.false_pass)
  turn_up(tab, "Eliades", "2-0 2-2")
  turn_up(tab, "Celia", "9-6")
  expect result(tab) == ("Eliades and Lázaro win 21 points.", "6 6 15 0")
}

test "the result is still there after a take-back is canceled and the page is reloaded" {
  tab = open_at_end(saturday())
  for button in ["Take back the last move", "Cancel"] { tab.click(button) }
  tab.reload()
  tab.click("Last move")
  expect result(tab) == ("Chucho and Omara win 22 points.", "11 16 11 8")

  tab.click("Español")
  expect result(tab) == ("Chucho y Omara ganan 22 puntos.", "11 16 11 8")
}
