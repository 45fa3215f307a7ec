import test_tabs { TabStorageArea, css, open_blank_tab, open_tab }
import ../rules/games { saturday, turned_up }
import ../rules/samples
import ../rules/tile { Tile }
import ../steps {
  choose_hand, delete_hand, open_nines, open_record, pick, saved_hand, saved_text, titles,
}

with test_tabs

test "the hand that was open is still open after a reload" {
  tab = open_tab("/")
  choose_hand(tab, "El pase de Lázaro")
  tab.reload()
  expect tab.texts(css("#hands")) == ["El pase de Lázaro"]
}

test "deleting asks first, and another tab on that hand moves on" {
  (tab, other) = (open_tab("/"), open_tab("/"))
  tab.click("Delete this hand")
  tab.click("Cancel")
  expect tab.texts(css("#hands")) == ["El tranque del sábado"]

  other.click("Last move")
  delete_hand(tab)
  expect other.texts(css("#hands")) == ["El pase de Lázaro"] and other.is_visible("44 / 44")

  delete_hand(tab)
  expect tab.texts(css("#hands")) == ["El tranque del sábado"]
}

test "a damaged notebook gives way to the samples, and the page says so" {
  notice = "The hands that were saved in this browser couldn't be read."
  tab = open_tab("/")
  expect not tab.is_visible(notice)

  area = each(TabStorageArea.unsent, :local)
  tab.store(area, "notebook", each("nonsense", `{"hands":{},"last_opened":""}`))
  tab.reload()
  expect tab.texts(css("#hands")) == ["El tranque del sábado"] and tab.is_visible(notice)
}

test "a hand outlasts a power cut" {
  // A test can't kill the browser, so this undoes what a killed one may lose: the writes to :local.
  tab = open_nines("95 p 53")
  for key in tab.stored_keys(:local) { tab.store(:local, key, none, is_heard: false) }

  tab.reload()
  expect tab.texts(css(".entry")) == ["9-5", "pass", "5-3"]
}

test "the hands that an earlier version saved in :local are carried over" {
  tab = open_blank_tab(browser: "upgraded")
  tab.store(:local, "notebook", saved_text(open_nines("95 p")))
  tab.visit("/")
  tab.click("Play 5-3")
  tab.reload()
  expect tab.texts(css(".entry")) == ["9-5", "pass", "5-3"]

  delete_hand(tab)
  tab.reload()
  expect titles(tab).size == 2
}

test "a correction that all the turned-up tiles still fit asks nothing, and clears nothing" {
  tab = open_record(saturday())
  tab.click("Edit this hand")
  tab.type("Title", "Domingo")
  tab.click("Save")
  expect tab.count(css("dialog")) == 0
  expect saved_hand(tab) == Record { ..saturday(), title: "Domingo" }
}

test "a correction asks first, and clears only the turned-up tiles that wouldn't fit" {
  set_time_limit(120s)
  tab = open_record(saturday())
  tab.click("Edit this hand")
  for tile in ["4-4", "5-3"] { pick(tab, tile) }
  tab.click("Save")
  expect tab.is_visible("Clear the tiles turned up for Omara?")
  expect tab.is_visible("After this change, they wouldn't fit the hand. Omara: 5-3")

  tab.click(css(".confirm button", text: "Cancel"))
  expect saved_hand(tab) == saturday() and tab.count(css("#written-moves")) == 1

  for button in ["Save", "Clear"] { tab.click(button) }
  expect saved_hand(tab).dealt.has(Tile(5, 3))
  expect saved_hand(tab).turned_up
    == turned_up(samples.blocked, east: "00 22 33 60", north: "41 42").turned_up
}

test "taking back the last move asks first, since no tiles fit a hand that isn't over" {
  tab = open_record(saturday())
  for button in ["Last move", "Take back the last move"] { tab.click(button) }
  expect tab.is_visible("Clear the tiles turned up for Chucho, Ibrahim, and Omara?")
  tab.click("Cancel")
  expect saved_hand(tab) == saturday()

  for button in ["Take back the last move", "Clear"] { tab.click(button) }
  expect saved_hand(tab) == Record { ..samples.blocked, moves: samples.blocked.moves[..47] }
}

test "a move that would take a note and tiles with it stays, unless both are agreed to" {
  set_time_limit(120s)
  var record = turned_up(samples.false_pass, north: "96")
  record.disputes[Tile(1, 0)] = "¿Y el doble?"
  tab = open_record(record)
  for button in ["Last move", "Take back the last move"] { tab.click(button) }

  answers: List<Text> = each(["Cancel"], ["Delete", "Cancel"], ["Delete", "Clear"])
  for answer in answers { tab.click(answer) }
  expect tab.count(css("dialog")) == 0
  expect saved_hand(tab)
    == if answers.has("Cancel") {
      record
    } else {
      Record { ..samples.false_pass, moves: record.moves[..43] }
    }
}
