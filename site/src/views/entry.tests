import test_tabs { css, open_tab }
import ../steps { choose_hand, damage_and_reload, delete_hand, open_nines, saved_text }

with test_tabs

const field = "Or type moves, as in 95 p 53"

test "a hand can be tapped in, from just the tiles that could be played" {
  tab = open_nines("")
  expect tab.is_disabled("Pass") and tab.count(css(".play")) == 10

  // South has all the nines, so only the nine hidden fives are left for East.
  tab.click("Play 9-5")
  expect tab.is_visible("What did East do?") and tab.count(css(".play")) == 9
  expect tab.is_visible("No tile could go here.")

  for button in ["Pass", "Play 5-3", "Pass", "Play 9-1"] { tab.click(button) }
  expect tab.count(css(".suspect")) == 1

  tab.click("Play 1-5")
  tab.reload()
  expect tab.texts(css(".entry")) == ["9-5", "pass", "5-3", "pass", "9-1", "1-5"]
  expect tab.texts(css(".entry.flagged")) == ["pass", "1-5"]

  tab.click("Take back the last move")
  expect tab.count(css(".entry.flagged")) == 0 and tab.is_visible("5 / 5")
}

test "typed moves are added all together, or not at all" {
  tab = open_nines("95")
  tab.type(field, "35 p 21")
  tab.click("Add")
  expect tab.is_visible("Move 4 can't be “21”. That tile fits neither open end.")
    and tab.is_visible("1 / 1")

  tab.type(field, "35 p 31")
  tab.press_in(field, "left")
  tab.press_in(field, "enter")
  expect tab.texts(css(".entry")) == ["9-5", "5-3", "pass", "3-1"]
  expect tab.value(field) == "" and tab.count(css(".next-move [role=alert]")) == 0
}

test "moves are added only at the end of a hand that isn't over" {
  tab = open_nines("95 p p p")
  tab.click("Previous move")
  expect not tab.is_visible("Pass")

  tab.click("Go on entering moves")
  tab.click("Pass")
  expect not tab.is_visible("Pass")

  tab.click("Take back the last move")
  expect tab.is_visible("What did South do?")
}

test "two tabs can take turns entering one hand" {
  tab = open_nines("95")
  other = open_tab("/")
  other.click("Play 5-3")
  tab.click("Go on entering moves")
  tab.click("Play 3-1")
  expect other.texts(css(".entry")) == ["9-5", "5-3", "3-1"]

  for _ in 0..3 { tab.click("Take back the last move") }
  expect other.is_visible("0 / 0")
}

test "a saved hand with an illegal move says so, and can be mended with nothing lost" {
  tab = open_nines("95 53 31")
  damage_and_reload(tab, `"inner":5,"outer":3`, `"inner":4,"outer":3`)
  notice = "The replay stops early, because move 2 of this saved hand is damaged. "
    + "Edit the hand to correct it."
  expect tab.is_visible(notice) and tab.count(css(".next-move")) == 0

  tab.click("Edit this hand")
  expect tab.value(css("#written-moves")) == "9-5 4-3 3-1"
  tab.type(css("#written-moves"), "9-5 5-3 3-1")
  tab.click("Save")
  tab.click("Pass")
  expect not tab.is_visible(notice) and tab.texts(css(".entry")) == ["9-5", "5-3", "3-1", "pass"]
}

test "a tab that was out of date catches up, and keeps the moves that it couldn't add" {
  tab = open_nines("95 53")
  newest = saved_text(tab)
  tab.click("Take back the last move")
  tab.store(:unsent, "notebook", newest, is_heard: false)
  tab.type(field, "p")
  tab.click("Add")
  expect tab.is_visible("What did North do?") and tab.value(field) == "p"

  tab.click("Add")
  expect tab.texts(css(".entry")) == ["9-5", "5-3", "pass"]
}

test "typed moves outlast a look at an earlier move" {
  tab = open_nines("95")
  tab.type(field, "53 p 31")
  for button in ["Previous move", "Next move"] { tab.click(button) }
  expect tab.value(field) == "53 p 31"
}

type Interruption = replay | other_hand | correction | other_tab

test "whatever takes the field off the page, its moves are kept until they're added" {
  set_time_limit(120s)
  tab = open_nines("95")
  tab.type(field, "53 p 31")
  match Interruption.all[each(0..Interruption.all.size)] {
    :replay => tab.click("Replay")
    :other_hand => for title in ["El pase de Lázaro", "Untitled hand"] { choose_hand(tab, title) }
    :correction => for moves in ["95 p p p p", "95"] {
      tab.click("Edit this hand")
      tab.type(css("#written-moves"), moves)
      tab.click("Save")
    }
    :other_tab => open_tab("/").click("Pass")
  }

  if tab.is_enabled("Last move") { tab.click("Last move") }
  expect tab.value(field) == "53 p 31"

  tab.reload()
  expect tab.browser_messages() == ["Leave site?"]
}

test "typed moves belong to their own hand, and go when it's deleted" {
  tab = open_nines("95")
  tab.type(field, "53")
  delete_hand(tab)
  for button in ["Last move", "Take back the last move"] { tab.click(button) }

  expect tab.value(field) == ""
  tab.reload()
  expect tab.browser_messages().is_empty()
}

test "a refusal says how to write the play before it on the other end" {
  set_time_limit(120s)
  hint = "Move 9 can't be “91”. That tile fits neither open end. It would if move 5 had gone on "
    + "the other end. That move fitted both ends, and is written 39 if it went on the 3."
  tab = open_nines("95 53 p p 93 p p p 91")
  expect tab.is_visible(hint)
  tab.type(css("#written-moves"), "95 53 p p 39 p p p 91")
  tab.click("Save")
  expect tab.is_visible("9 / 9")

  // The play may have been saved already.
  other = open_nines("95 53 p p 93 p")
  other.type(field, "p p 91")
  other.click("Add")
  expect other.is_visible(hint)
}
