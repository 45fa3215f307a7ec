import test_tabs { css, open_tab }
import ../steps { draft_nines, open_nines, pick, titles }

with test_tabs

test "a new hand keeps its title, names, opener and moves through a reload" {
  tab = draft_nines()
  tab.type("Title", " Jueves ")
  tab.type("North, the partner", "Beny")
  tab.type(css("#opener"), "North")
  tab.type(css("#written-moves"), "53 p 93")
  tab.click("Save")
  tab.reload()
  expect tab.texts(css("#hands")) == ["Jueves"]
  expect tab.is_visible("Move 1: Beny plays 5-3")
    and tab.is_visible("Move 2: West passes on 3 and 5")
  expect tab.texts(css(".story h2")) == ["Move 3: South plays 3-9"]
  expect tab.texts(css(".seats .letter")) == ["N", "W", "S", "E"]
}

test "a hand needs exactly ten tiles" {
  tab = draft_nines()
  expect tab.count(css(".picker button:disabled")) == 45

  pick(tab, "9-4")
  tab.click("Save")
  expect tab.is_visible("Pick 1 more tile.")

  pick(tab, "4-4")
  expect not tab.is_visible("Pick 1 more tile.")
}

test "a wrong move is explained, and nothing that was typed is lost" {
  set_time_limit(120s)
  (moves, complaint) = each(
    ("99 9x", "“9x” isn't a move. Write a tile as 95 or 9-5, and a pass as p."),
    ("p", "Move 1 can't be “p”. The hand has to open with a tile."),
    ("55", "Move 1 can't be “55”. It's South's turn, and South doesn't have that tile."),
    ("95 91", "Move 2 can't be “91”. That's one of South's tiles, and it isn't South's turn."),
    ("95 55 55", "Move 3 can't be “55”. That tile has already been played."),
    ("95 p 21", "Move 3 can't be “21”. That tile fits neither open end."),
    ("95 p p p p 51", "Move 6 can't be “51”. The hand is already over."),
  )
  tab = open_nines(moves)
  expect tab.is_visible(complaint) and tab.value(css("#written-moves")) == moves
}

test "a move in the middle can be corrected, and canceling changes nothing" {
  tab = open_nines("95 p 53 31")
  for button in ["Cancel", "Save"] {
    tab.click("Edit this hand")
    expect tab.value(css("#written-moves")) == "9-5 pass 5-3 3-1"
    tab.type(css("#written-moves"), "9-5 55 5-3 3-1")
    tab.click(button)
  }

  expect tab.texts(css(".entry")) == ["9-5", "5-5", "5-3", "3-1"]
  expect titles(tab).size == 3
}

test "two tabs that each have a new hand open keep both" {
  (tab, other) = (draft_nines(), draft_nines())
  tab.click("Save")
  other.click("Save")
  expect titles(tab).size == 4
}

test "a hand can still be entered when the browser can't save it" {
  tab = draft_nines()
  tab.set_storage_full(true)
  tab.click("Save")
  tab.click("Play 9-5")
  expect tab.texts(css(".entry")) == ["9-5"]
  expect tab.has_text(css("body"), "Your changes couldn't be saved on this device.")
}

test "saving the form doesn't erase the moves that another tab has added meanwhile" {
  tab = open_nines("95")
  other = open_tab("/")
  tab.click("Edit this hand")
  other.click("Play 5-3")
  tab.type("Title", "Jueves")
  tab.click("Save")
  expect other.texts(css(".entry")) == ["9-5", "5-3"]
  expect tab.texts(css("#hands")) == ["Jueves"] and tab.texts(css(".entry")) == ["9-5"]
  expect tab.is_visible("Another tab has changed this hand, so yours was saved as a separate one.")
}

test "Escape doesn't throw away a hand that's being entered" {
  tab = draft_nines()
  tab.type(css("#written-moves"), "95 p 53")

  // A browser closes a dialog by itself if Escape is pressed again and again.
  for _ in 0..5 {
    tab.press("escape")
    expect tab.count(css("#written-moves")) == 1
  }

  tab.click("Keep editing")
  tab.click("Save")
  expect tab.texts(css(".entry")) == ["9-5", "pass", "5-3"]
}

type Part = title | name | opener | tiles | moves

test "whichever part of the form has been changed, Escape and a reload ask first" {
  set_time_limit(120s)
  tab = open_tab("/")
  tab.click(each("New hand", "Edit this hand"))
  match Part.all[each(0..Part.all.size)] {
    :title => tab.type("Title", "Jueves")
    :name => tab.type("North, the partner", "Beny")
    :opener => tab.type(css("#opener"), "North")
    :tiles => pick(tab, "9-9")
    :moves => tab.type(css("#written-moves"), "99")
  }

  typed = tab.screen()
  tab.press("escape")
  expect tab.is_visible("Discard what you've entered?")
  tab.click("Keep editing")
  expect tab.screen() == typed

  tab.reload()
  expect tab.browser_messages() == ["Leave site?"]
}

test "nothing is asked once there's nothing to lose" {
  tab = open_tab("/")
  tab.click("Edit this hand")
  tab.press("escape")
  expect tab.count(css("dialog")) == 0

  tab.click("New hand")
  tab.type("Title", "Jueves")
  tab.press("escape")
  tab.click("Discard")
  expect tab.count(css("dialog")) == 0

  tab.reload()
  expect tab.browser_messages().is_empty()
}
