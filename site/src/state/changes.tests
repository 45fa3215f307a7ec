// What a change to a hand asks, and what it saves.
import json
import test_tabs { BrowserTab, css, open_tab }
import ../rules/games { nines_record, saturday, turned_up }
import ../rules/notebook { Notebook }
import ../rules/record { Record }
import ../rules/samples
import ../rules/tile { Tile }
import ../steps { delete_hand, open_record, open_with_omaras_tile, pick, saved_hand, saved_text }

with test_tabs

test "deleting asks first, and another tab on that hand moves on" {
  (tab, other) = (open_tab("/"), open_tab("/"))
  tab.click("Delete this hand")
  tab.click("Cancel")
  expect tab.texts(css("#hands")) == ["El tranque del sábado"]

  other.click("Last move")
  delete_hand(tab)
  expect other.texts(css("#hands")) == ["El pase de Lázaro"] and other.is_visible("44 / 44")

  delete_hand(tab)
  expect tab.texts(css("#hands")) == ["El tranque del sábado"]
}

test "a correction that all the turned-up tiles still fit asks nothing, and clears nothing" {
  tab = open_record(saturday())
  tab.click("Edit this hand")
  tab.type("Title", "Domingo")
  tab.click("Save")
  expect tab.count(css("dialog")) == 0
  expect saved_hand(tab) == Record { ..saturday(), title: "Domingo" }
}

test "a correction asks first, and clears only the turned-up tiles that wouldn't fit" {
  set_time_limit(120s)
  tab = open_record(saturday())
  tab.click("Edit this hand")
  for tile in ["4-4", "5-3"] { pick(tab, tile) }
  tab.click("Save")
  expect tab.is_visible("Clear the tiles turned up for Omara?")
  expect tab.is_visible("After this change, they wouldn't fit the hand. Omara: 5-3")

  tab.click(css(".confirm button", text: "Cancel"))
  expect saved_hand(tab) == saturday() and tab.count(css("#written-moves")) == 1

  for button in ["Save", "Clear"] { tab.click(button) }
  expect saved_hand(tab).dealt.has(Tile(5, 3))
  expect saved_hand(tab).turned_up
    == turned_up(samples.blocked, east: "00 22 33 60", north: "41 42").turned_up
}

test "taking back the last move asks first, since no tiles fit a hand that isn't over" {
  tab = open_record(saturday())
  for button in ["Last move", "Take back the last move"] { tab.click(button) }
  expect tab.is_visible("Clear the tiles turned up for Chucho, Ibrahim, and Omara?")
  tab.click("Cancel")
  expect saved_hand(tab) == saturday()

  for button in ["Take back the last move", "Clear"] { tab.click(button) }
  expect saved_hand(tab) == Record { ..samples.blocked, moves: samples.blocked.moves[..47] }
}

test "a move that would take a note and tiles with it stays, unless both are agreed to" {
  set_time_limit(120s)
  var record = turned_up(samples.false_pass, north: "96")
  record.disputes[Tile(1, 0)] = "¿Y el doble?"
  tab = open_record(record)
  for button in ["Last move", "Take back the last move"] { tab.click(button) }

  answers: List<Text> = each(["Cancel"], ["Delete", "Cancel"], ["Delete", "Clear"])
  for answer in answers { tab.click(answer) }
  expect tab.count(css("dialog")) == 0
  expect saved_hand(tab)
    == if answers.has("Cancel") {
      record
    } else {
      Record { ..samples.false_pass, moves: record.moves[..43] }
    }
}

test "a correction asks about its notes and then its tiles, and is saved only after both" {
  set_time_limit(120s)
  tab = open_with_omaras_tile()
  tab.click("Edit this hand")
  tab.type(css("#written-moves"), tab.value(css("#written-moves")).split(',').list()[..6].join(","))
  tab.click("Save")
  expect tab.is_visible("Delete this note along with its play?")
  tab.click("Delete")
  expect tab.is_visible("Clear the tiles turned up for Omara?")
  tab.click(css(".confirm button", text: "Cancel"))
  expect tab.count(css("#written-moves")) == 1
  expect saved_hand(tab) == turned_up(samples.blocked, west: "53")

  for button in ["Save", "Delete", "Clear"] { tab.click(button) }
  expect tab.is_visible("24 / 24") and tab.is_visible("What did Caridad do?")
  expect tab.count(css("dialog, .dispute, .disputes")) == 0
}

type Change = pass | tap | typed | take_back | dispute | note | settle | correct

fn Change.make(self, tab: BrowserTab) {
  tab.type("Move", if self is :note | :settle { "0" } else { "2" })
  match self {
    :pass => tab.click("Pass")
    :tap => tab.click("Play 3-1")
    :typed => {
      tab.type(css(".next-move input"), "31 p")
      tab.click("Add")
    }
    :take_back => tab.click("Take back the last move")
    :dispute => tab.click("Dispute this play")
    :note => tab.paste("What's the argument?", "Why?")
    :settle => tab.click("Settled")
    :correct => {
      tab.click("Edit this hand")
      tab.type(css("#written-moves"), "95 52")
      tab.click("Save")
    }
  }
}

test "a tab that has missed a change, as a frozen one does, can't undo it or build on it blindly" {
  set_time_limit(240s)
  (missed, late) = (each(Change.pass, :note), Change.all[each(0..Change.all.size)])
  tab = open_record(Record {
    ..nines_record("95 53"),
    disputes: Map.of([Tile(9, 5)], it => (it, "")),
  })

  seen = saved_text(tab)
  missed.make(tab)
  newest = saved_text(tab)
  tab.store(:unsent, "notebook", seen)
  tab.store(:unsent, "notebook", newest, is_heard: false)

  late.make(tab)
  kept = json.decode<Notebook>(saved_text(tab)).hands
  for key, hand in json.decode<Notebook>(newest).hands { expect kept.get(key) == hand }
  expect tab.has_text(css(".toast"), "Another tab has changed this hand")
}
