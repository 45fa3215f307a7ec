import test_tabs { BrowserTab, css, open_tab }
import ../rules/games { saturday, tiles, turned_up }
import ../rules/samples
import ../steps {
  damage, delete_hand, open_at_end, open_record, pick, saved_hand, tiles_shown, turn_up,
}

with test_tabs

const field = css("#written-tiles")

test "tiles that can't be a player's are refused with the reason, and nothing is saved" {
  set_time_limit(120s)
  record = turned_up(samples.blocked, west: "53")
  tab = open_at_end(record)
  tab.click("Turn up Chucho's tiles")
  for (typed, refusal) in [
    ("00 22 33", "Chucho had 4 tiles left, not 3."),
    ("", "Chucho had 4 tiles left, not 0."),
    ("00 22 33 99", "The 9-9 was played."),
    ("00 22 33 44", "The 4-4 is Caridad's."),
    ("00 60 33 06", "The 6-0 is given twice."),
    ("00 22 33 35", "The 5-3 has already been given to Omara."),
    ("00 22 33 p", "“p” isn't a tile. Write one as 95 or 9-5."),
  ] {
    tab.type(field, typed)
    tab.click("Save")
    expect tab.texts(css("dialog [role=alert]")) == [refusal] and tab.value(field) == typed
  }

  tab.click("Cancel")
  turn_up(tab, "Ibrahim", "4-1 5-3")
  expect tab.is_visible("The 5-3 has already been given to Omara.") and saved_hand(tab) == record
}

test "tiles can be typed, tapped or both, and are there after a reload" {
  set_time_limit(120s)
  tab = open_tab("/")
  expect tab.count(css(".result")) == 0
  tab.click("Last move")
  turn_up(tab, "Omara", "35")
  expect tab.is_visible("There's no result until the tiles of Chucho and Ibrahim are turned up.")

  tab.click("Turn up Chucho's tiles")
  tab.type(field, "06, 21")
  for tile in ["3-3", "2-1", "0-0", "2-2"] { pick(tab, tile) }
  expect tab.value(field) == "06 3-3 0-0 2-2" and tab.is_visible("Or tap them: 4 of 4")
  tab.click("Save")
  turn_up(tab, "Ibrahim", "4-1 4/2")

  tab.reload()
  tab.click("Last move")
  expect tiles_shown(tab) == ["3-0 4-4", "0-0 2-2 3-3 6-0", "4-1 4-2", "5-3"]
  expect saved_hand(tab) == saturday()
}

fn can_tap(tab: BrowserTab, tile: Str) -> Bool {
  not tab.is_disabled(css(".picker button[aria-label='{tile}']"))
}

test "tiles that were played, are South's or are another player's are set apart, from any seat" {
  set_time_limit(120s)
  tab = open_at_end(samples.blocked)
  turn_up(tab, "Omara", "53")
  for button in [each("Caridad's seat", "Omara's seat"), "Turn up Chucho's tiles"] {
    tab.click(button)
  }

  expect tab.count(css(".picker button:not(:disabled)")) == 21
  expect tab.count(css(".set-apart")) == 34 and tab.count(css(".set-apart:disabled")) == 34
  expect tab.is_visible("The dark tiles were played, or are another player's.")

  for (tile, refusal) in [
    ("9-9", "The 9-9 was played."),
    ("4-4", "The 4-4 is Caridad's."),
    ("5-3", "The 5-3 has already been given to Omara."),
  ] {
    expect not can_tap(tab, tile)
    tab.type(field, tile)
    tab.click("Save")
    expect tab.texts(css("dialog [role=alert]")) == [refusal]

    // Once it's typed, it can be tapped out, but not in again.
    pick(tab, tile)
    expect tab.value(field) == "" and not can_tap(tab, tile)
  }
}

test "a player's own tiles can be tapped out and in again" {
  tab = open_at_end(turned_up(samples.blocked, west: "53"))
  tab.click("Correct Omara's tiles")
  expect tab.count(css(".set-apart")) == 33
  pick(tab, "5-3")
  expect tab.value(field) == "" and tab.count(css(".picker button:not(:disabled)")) == 22
  pick(tab, "5-3")
  expect tab.value(field) == "5-3"
}

test "no tile is set apart in the form for a whole hand" {
  tab = open_tab("/")
  tab.click("New hand")
  expect tab.count(css(".picker button:not(:disabled)")) == 55
  expect tab.count(css(".set-apart")) == 0 and not tab.has_text(css("dialog"), "The dark tiles")
}

test "a player's tiles can be corrected, and are cleared only once that's agreed to" {
  set_time_limit(120s)
  tab = open_at_end(saturday())
  tab.click("Correct Ibrahim's tiles")
  expect tab.value(field) == "4-1 4-2"
  for tile in ["4-2", "2-1"] { pick(tab, tile) }
  tab.click("Save")
  expect tiles_shown(tab) == ["3-0 4-4", "0-0 2-2 3-3 6-0", "2-1 4-1", "5-3"]

  tab.click("Clear Ibrahim's tiles")
  expect tab.has_text(css(".confirm"), "Ibrahim: 2-1 4-1")
  tab.click("Cancel")
  expect saved_hand(tab).turned_up[:north] == tiles("21 41")

  for button in ["Clear Ibrahim's tiles", "Clear"] { tab.click(button) }
  expect saved_hand(tab) == turned_up(samples.blocked, east: "00 22 33 60", west: "53")
  expect tab.is_visible("There's no result until the tiles of Ibrahim are turned up.")
}

test "nothing is asked of South or of whoever went out" {
  tab = open_at_end(samples.false_pass)
  expect tab.texts(css(".result [data-holder] button")) == ["Turn up", "Turn up"]
  expect tab.texts(css(".left[data-holder=west]")) == ["Has no tiles left"]
}

test "Escape and a reload ask before they lose tiles that haven't been saved" {
  tab = open_at_end(saturday())
  tab.click("Correct Omara's tiles")
  tab.press("escape")
  expect tab.count(css("dialog")) == 0

  tab.click("Correct Omara's tiles")
  tab.type(field, "98")
  tab.press("escape")
  tab.click("Keep editing")
  expect tab.value(field) == "98"
  tab.reload()
  expect tab.browser_messages() == ["Leave site?"]
}

test "tiles that another tab turns up while the form is open aren't replaced unseen" {
  set_time_limit(120s)
  (tab, other) = (open_at_end(samples.blocked), open_at_end(samples.blocked))
  tab.click("Turn up Omara's tiles")
  tab.type(field, "98")
  turn_up(other, "Omara", "53")
  tab.click("Save")
  expect tab.has_text(css(".toast"), "Another tab has changed this hand")
  expect saved_hand(tab).turned_up[:west] == tiles("53")
  expect tab.value(field) == "98" and tab.is_visible("Saving replaces 5-3.")

  tab.click("Save")
  expect tiles_shown(other)[3] == "9-8"
}

test "two tabs can't give one tile to two players" {
  set_time_limit(120s)
  (tab, other) = (open_at_end(samples.blocked), open_at_end(samples.blocked))
  tab.click("Turn up Ibrahim's tiles")
  tab.type(field, "41 53")
  turn_up(other, "Omara", "53")
  for _ in 0..2 { tab.click("Save") }
  expect tab.is_visible("The 5-3 has already been given to Omara.")
  expect tab.count(css(".set-apart[aria-label='5-3']")) == 1
  expect saved_hand(tab) == turned_up(samples.blocked, west: "53")
}

test "tiles that another tab corrects while the question is open aren't the ones cleared" {
  set_time_limit(120s)
  (tab, other) = (open_at_end(saturday()), open_at_end(saturday()))
  tab.click(each("Clear Omara's tiles", "Take back the last move"))
  other.click("Correct Omara's tiles")
  other.type(field, "98")
  other.click("Save")
  tab.click("Clear")
  expect saved_hand(tab) == turned_up(saturday(), west: "98")
}

test "the form closes if another tab deletes its hand" {
  (tab, other) = (open_at_end(samples.blocked), open_tab("/", browser: "club"))
  tab.click("Turn up Omara's tiles")
  delete_hand(other)
  expect tab.count(css("dialog")) == 0
}

test "saved tiles that don't fit are pointed out, and kept until they're corrected or cleared" {
  set_time_limit(120s)
  tab = open_record(saturday())
  damage(tab, `{"high":5,"low":3}`, `{"high":5,"low":5}`)
  tab.type("What's the argument?", "Otra nota")
  tab.click("Last move")
  expect tab.has_text(css(".misfit"), "The tiles saved for Omara, 5-5, don't fit this hand")
  expect tiles_shown(tab) == ["3-0 4-4", "0-0 2-2 3-3 6-0", "4-1 4-2", ""]

  if each(false, true) {
    turn_up(tab, "Omara", "53")
  } else {
    for button in ["Clear Omara's tiles", "Clear"] { tab.click(button) }
  }

  expect tab.count(css(".misfit")) == 0 and saved_hand(tab).turned_up[:north] == tiles("41 42")
}

test "a saved hand's tiles outlast damage to a move, and fit again once that's corrected" {
  set_time_limit(120s)
  tab = open_record(Record { ..saturday(), disputes: Map() })
  damage(tab, `"inner":5,"outer":9`, `"inner":4,"outer":9`)
  tab.click("Last move")
  expect tab.count(css(".misfit")) == 3 and tab.count(css(".result")) == 0

  tab.click("Edit this hand")
  tab.type(css("#written-moves"), tab.value(css("#written-moves")).replace("4-9", "5-9"))
  tab.click("Save")
  expect saved_hand(tab) == Record { ..saturday(), disputes: Map() }
}
