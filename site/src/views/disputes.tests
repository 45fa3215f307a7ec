import test_tabs { BrowserTab, css, open_tab }
import ../steps { dispute_move, listed_notes, open_nines, open_with_omaras_tile }

with test_tabs

test "a first visit opens just before the sample's disputed play" {
  tab = open_tab("/")
  expect tab.is_visible("24 / 48") and tab.is_visible("In dispute: Caridad plays 2-8")
  expect tab.is_visible("8-2: Caridad") and tab.texts(css(".entry.disputed")) == ["2-8"]

  // Ibrahim passes on blanks three moves later, which nobody could know yet.
  expect tab.is_visible("5-0: Ibrahim, Omara, or Asleep") and tab.count(css(".heard")) == 0
}

test "a play can be disputed, noted, found again and settled" {
  tab = open_nines("95 p 53 31 94 15 54")
  tab.click("Previous move")
  tab.click("Dispute this play")
  expect tab.is_visible("5 / 7") and tab.has_text(css(".dispute"), "East saw different tiles")
  expect tab.texts(css(".heard")) == ["It leaves 5 open, after a pass on that number by East."]

  tab.type("What's the argument?", "He had a five!")
  tab.reload()
  tab.click("Before 6: East plays 1-5")
  expect tab.value("What's the argument?") == "He had a five!"

  tab.click("Settled")
  tab.click("Delete")
  expect tab.count(css(".dispute, .disputes, .disputed")) == 0
}

test "a dispute stays with its play through a correction, and goes when the play does" {
  tab = open_nines("95 p 53")
  tab.click("Dispute this play")
  for (moves, disputed) in [("95 53", 1), ("95", 0), ("95 53", 0)] {
    tab.click("Edit this hand")
    tab.type(css("#written-moves"), moves)
    tab.click("Save")
    expect tab.count(css(".entry.disputed", text: "5-3")) == disputed
  }
}

test "a dispute recalls only the passes that came before its play" {
  // North leaves 9 and 3 open, and West passes on both just afterward.
  tab = open_nines("95 p 53 p")
  tab.click("Previous move")
  tab.click("Dispute this play")
  expect tab.texts(css(".heard")) == ["It leaves 9 open, after a pass on that number by East."]
}

test "from another seat, a dispute names the players who really passed" {
  tab = open_with_omaras_tile()
  tab.click("Omara's seat")
  dispute_move(tab, 44, "")
  expect tab.texts(css(".heard")) == [
    "It leaves 7 open, after a pass on that number by Omara, Caridad, Chucho, and Ibrahim.",
    "It leaves 9 open, after a pass on that number by Chucho.",
  ]
}

test "from another seat, a dispute says whose view the chart is, and who made the play" {
  tab = open_with_omaras_tile()
  for button in ["Omara's seat", "Before 25: Caridad plays 2-8"] { tab.click(button) }
  expect tab.is_visible(
    "That's the next move. The chart is still Omara's view: Caridad saw different tiles, but heard "
      + "the same passes."
  )
}

// North's 5-3 is the last move, and has a note.
fn open_noted() -> BrowserTab {
  tab = open_nines("95 p 53")
  tab.click("Dispute this play")
  tab.type("What's the argument?", "Why not 5-5?")
  tab.click("Last move")
  tab
}

test "taking back a play asks before it erases the play's note" {
  tab = open_noted()
  tab.click("Take back the last move")
  expect tab.texts(css(".entry.disputed")) == ["5-3"]
  expect tab.has_text(css(".confirm"), "Why not 5-5?")
}

type Removal = take_back | cut_short | replace_play

fn Removal.make(self, tab: BrowserTab) {
  if self == :take_back {
    tab.click("Take back the last move")
    return
  }

  tab.click("Edit this hand")
  tab.type(css("#written-moves"), if self == :cut_short { "95 p" } else { "95 p 52" })
  tab.click("Save")
}

test "however a play is removed, its note is erased only if someone agrees to that" {
  set_time_limit(120s)
  (removal, agrees) = (each(Removal.take_back, :cut_short, :replace_play), each(false, true))
  tab = open_noted()
  removal.make(tab)
  expect tab.has_text(css("body"), "Why not 5-5?")

  tab.click(css(".confirm button", text: if agrees { "Delete" } else { "Cancel" }))
  expect tab.count(css("#written-moves")) == Int(removal != :take_back and not agrees)
  tab.reload()
  expect tab.count(css(".entry", text: "5-3")) == Int(not agrees)
  if agrees { return }
  tab.click("Before 3: North plays 5-3")
  expect tab.value("What's the argument?") == "Why not 5-5?"
}

test "a correction that keeps a play keeps its note, without asking" {
  tab = open_noted()
  tab.click("Edit this hand")
  tab.type(css("#written-moves"), "95 53")
  tab.click("Save")
  tab.click("Before 2: East plays 5-3")
  expect tab.value("What's the argument?") == "Why not 5-5?"
}

test "a move that another tab adds while the question is open isn't the one taken back" {
  tab = open_noted()
  tab.click("Take back the last move")
  open_tab("/").click("Pass")
  tab.click("Delete")
  expect tab.texts(css(".entry")) == ["9-5", "pass", "5-3", "pass"]
}

test "settling a dispute asks before it erases the note, and shows the note" {
  tab = open_tab("/")
  tab.click("Settled")
  expect tab.has_text(css("body"), "¿Y por qué no el 0-4?")

  tab.click("Cancel")
  tab.reload()
  expect tab.value("What's the argument?") == "¿Y por qué no el 0-4?"

  tab.click("Settled")
  tab.click("Delete")
  expect tab.count(css(".dispute, .disputes, .disputed")) == 0
  tab.reload()
  expect tab.count(css(".dispute, .disputes, .disputed")) == 0
}

test "a dispute with a blank note is settled in one press" {
  tab = open_nines("95 p 53")
  tab.click("Dispute this play")
  if each(false, true) { tab.type("What's the argument?", "  ") }
  tab.click("Settled")
  expect tab.count(css(".confirm, .dispute, .disputes, .disputed")) == 0
}

test "a note that another tab rewrites while the question is open isn't the one agreed to" {
  (tab, other) = (open_tab("/"), open_tab("/"))
  tab.click("Settled")
  other.type("What's the argument?", "Porque no tenía cuatros.")
  tab.click("Delete")
  expect tab.value("What's the argument?") == "Porque no tenía cuatros."
  expect tab.has_text(css(".toast"), "Another tab has changed this hand")
}

test "disputing, noting or settling one play leaves every other dispute alone" {
  set_time_limit(120s)
  first: (Text, Text) = ("Before 3: North plays 5-3", "first")
  second: (Text, Text) = ("Before 4: West plays 3-1", "second")
  tab = open_nines("95 p 53 31")
  dispute_move(tab, 3, "first")
  dispute_move(tab, 4, "second")
  tab.reload()
  expect listed_notes(tab) == [first, second]

  (settled, kept) = each((first, second), (second, first))
  for button in [settled.0, "Settled"] { tab.click(button) }
  expect tab.has_text(css(".confirm"), settled.1) and not tab.has_text(css(".confirm"), kept.1)
  tab.click("Delete")
  expect listed_notes(tab) == [kept]
  tab.reload()
  expect listed_notes(tab) == [kept]
}
