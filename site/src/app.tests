import test_tabs { BrowserTab, css, open_tab, wait }
import ./rules/games { saturday }
import ./rules/record { Record }
import ./steps { choose_hand, delete_hand, open_at_end, open_record, shared_address }

with test_tabs

test "a pass crosses its seat off the chart, and rewinding brings it back" {
  tab = open_tab("/")
  tab.type("Move", "6")
  expect tab.is_visible("8-7: Ibrahim, Omara, or Asleep")
  expect tab.texts(css("[aria-label^='8-7:'] .crossed")) == ["E"]
  expect tab.count(css("[aria-label^='8-7:'] .pip")) == 15

  // Nineteen tiles show a 4 or a 7. Two of them are down, and Caridad has three.
  expect tab.count(css(".cell .crossed")) == 14
  tab.click("Previous move")
  expect tab.count(css(".cell .crossed")) == 0
  expect tab.is_visible("7-1: played by Omara") and tab.is_visible("9-7: Caridad")
}

test "all fifty-five tiles are accounted for at every step" {
  set_time_limit(120s)
  tab = open_tab("/")
  for step in 0..=48 {
    tab.type("Move", "{step}")
    expect tab.count(css(".cell")) == 55 and tab.texts(css(".total")) == ["= 55"]
    expect tab.texts(css(".ledger b")).sum(count => count.to_int() else 0) == 55
  }

  expect tab.texts(css(".ledger .count"))
    == ["Caridad 2", "Chucho 4", "Ibrahim 2", "Omara 1", "Asleep 15", "Played 31"]
}

test "the chart has every pip, and colors a tile only when its holder is known" {
  tab = open_tab("/")
  tab.type("Move", "28")
  expect tab.count(css(".cell .pip")) == 495

  // All three have passed on the 5-0, 8-1, 8-4 and 9-8.
  known = ["south", "east", "north", "west", "asleep"].map(
    holder => tab.count(css(".cell[data-holder={holder}]"))
  )
  expect known == [4, 7, 0, 0, 4]
}

test "the keys step through the hand, and stop at its ends" {
  tab = open_tab("/")
  for key in ["shift+left", "left", "right", "right"] { tab.press(key) }
  expect tab.is_visible("2 / 48")

  for key in ["shift+right", "right"] { tab.press(key) }
  expect tab.is_visible("48 / 48") and tab.is_disabled("Next move")
}

test "a replay runs to the end, starts over from there, and stops when someone steps" {
  tab = open_tab("/")
  tab.type("Move", "46")
  tab.click("Replay")
  wait(10s)
  expect tab.is_visible("48 / 48")

  tab.click("Replay")
  wait(5s)
  tab.click("Previous move")
  wait(10s)
  expect tab.is_visible("2 / 48")
}

test "an arrow key does one thing, whichever control has the focus" {
  tab = open_tab("/")
  tab.press_in("Move", "right")
  expect tab.is_visible("25 / 48")

  tab.press_in("Tile by tile", "right")
  expect tab.count(css(".numbers")) == 1 and tab.is_visible("25 / 48")
}

test "the page fits a phone" {
  set_time_limit(120s)
  tab = open_tab("/")
  tab.resize(360, 740)
  expect not tab.overflows_horizontally(css("html"))
  tab.click("New hand")
  expect not tab.overflows_horizontally(css("dialog"))
}

test "nothing that's done at random breaks the page" {
  set_time_limit(120s)
  open_tab("/").run_random_steps(80)
}

test "the page can be read in Spanish, and back in English" {
  tab = open_tab("/")
  tab.click("Español")
  expect tab.texts(css(".story h2")) == ["Jugada 24: Omara juega 0-2"]
  expect tab.has_text(css(".story"), "Chucho tiene 8 fichas, y los pases dejan solo 8 posibles.")

  tab.click("English")
  expect tab.is_visible("New hand")
}

// The hand, the step and the player at the bottom.
fn whereabouts(tab: BrowserTab) -> List<Text> {
  ["#hands", ".counter", ".player[data-side=south] b"].flat_map(part => tab.texts(css(part)))
}

const by_tile = "[role=tab]:first-child"
const by_number = "[role=tab]:last-child"

test "changing language keeps the hand, the step, the seat, the switch and the chart" {
  set_time_limit(120s)
  tab = open_tab("/")
  choose_hand(tab, "El pase de Lázaro")
  tab.type("Move", "8")
  for button in ["Lázaro's seat", "Show who really held it"] { tab.click(button) }
  for language in ["Español", "English"] {
    tab.click(css(by_number))
    tab.click(language)
    expect whereabouts(tab) == ["El pase de Lázaro", "8 / 44", "Lázaro"]
    expect tab.count(css(".numbers")) == 1
    tab.click(css(by_tile))
    expect tab.is_checked(css(".reveal input"))
  }

  choose_hand(tab, "El tranque del sábado")
  expect whereabouts(tab) == ["El tranque del sábado", "24 / 48", "Caridad"]
  expect not tab.is_checked(css(".reveal input"))
}

test "changing language keeps this tab's hand, and a reload opens the last one that was picked" {
  tab = open_tab("/")
  choose_hand(tab, "El pase de Lázaro")
  tab.type("Move", "8")
  choose_hand(open_tab("/"), "El tranque del sábado")
  tab.click("Español")
  expect whereabouts(tab) == ["El pase de Lázaro", "8 / 44", "Yamilé"]

  tab.reload()
  expect whereabouts(tab) == ["El tranque del sábado", "24 / 48", "Caridad"]
}

test "a link that's shared after changing language opens its hand afresh" {
  tab = open_at_end(saturday())
  for button in ["Chucho's seat", "Español", "English"] { tab.click(button) }
  tab.visit(shared_address(tab))
  expect whereabouts(tab) == ["El tranque del sábado", "24 / 48", "Caridad"]
}

test "a place in a hand that has since been deleted is ignored" {
  tab = open_at_end(saturday())
  tab.click("Chucho's seat")
  address = tab.attribute("Español", "href") else panic("the link has no address")
  delete_hand(tab)
  tab.visit("/{address}")
  expect whereabouts(tab) == ["El tranque del sábado", "24 / 48", "Caridad"]
  expect tab.count(css(".toast")) == 0
}

test "wherever someone is, the other language and back leaves the page as it was" {
  set_time_limit(120s)
  (step, player) = each((0, "Caridad"), (13, "Chucho"), (37, "Ibrahim"), (48, "Omara"))
  tab = open_record(Record { ..saturday(), title: "Domingo" })
  tab.type("Move", "{step}")
  tab.click("{player}'s seat")
  if each(false, true) { tab.click("Show who really held it") }
  tab.click(css(each(by_tile, by_number)))
  choose_hand(open_tab("/", browser: "club"), "El pase de Lázaro")

  shown = tab.screen().lines()[1..].join("\n")
  tab.click("Español")
  expect whereabouts(tab) == ["Domingo", "{step} / 48", player]
  tab.click("English")
  expect tab.screen().lines()[1..].join("\n") == shown
}

test "nothing that's done at random breaks a hand whose tiles are turned up" {
  set_time_limit(120s)
  tab = open_at_end(saturday())
  tab.click(each("Chucho's seat", "Correct Omara's tiles"))
  tab.run_random_steps(60)
}
