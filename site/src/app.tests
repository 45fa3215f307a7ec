import test_tabs { BrowserTab, css, open_tab, wait }
import ./rules/games { saturday }
import ./steps { choose_hand, open_at_end }

with test_tabs

test "a pass crosses its seat off the chart, and rewinding brings it back" {
  tab = open_tab("/")
  tab.type("Move", "6")
  expect tab.is_visible("8-7: Ibrahim, Omara, or Asleep")
  expect tab.texts(css("[aria-label^='8-7:'] .crossed")) == ["E"]
  expect tab.count(css("[aria-label^='8-7:'] .pip")) == 15

  // Nineteen tiles show a 4 or a 7. Two of them are down, and Caridad has three.
  expect tab.count(css(".cell .crossed")) == 14
  tab.click("Previous move")
  expect tab.count(css(".cell .crossed")) == 0
  expect tab.is_visible("7-1: played by Omara") and tab.is_visible("9-7: Caridad")
}

test "all fifty-five tiles are accounted for at every step" {
  set_time_limit(120s)
  tab = open_tab("/")
  for step in 0..=48 {
    tab.type("Move", "{step}")
    expect tab.count(css(".cell")) == 55 and tab.texts(css(".total")) == ["= 55"]
    expect tab.texts(css(".ledger b")).sum(count => count.to_int() else 0) == 55
  }

  expect tab.texts(css(".ledger .count"))
    == ["Caridad 2", "Chucho 4", "Ibrahim 2", "Omara 1", "Asleep 15", "Played 31"]
}

test "the chart has every pip, and colors a tile only when its holder is known" {
  tab = open_tab("/")
  tab.type("Move", "28")
  expect tab.count(css(".cell .pip")) == 495

  // All three have passed on the 5-0, 8-1, 8-4 and 9-8.
  known = ["south", "east", "north", "west", "asleep"].map(
    holder => tab.count(css(".cell[data-holder={holder}]"))
  )
  expect known == [4, 7, 0, 0, 4]
}

test "the keys step through the hand, and stop at its ends" {
  tab = open_tab("/")
  for key in ["shift+left", "left", "right", "right"] { tab.press(key) }
  expect tab.is_visible("2 / 48")

  for key in ["shift+right", "right"] { tab.press(key) }
  expect tab.is_visible("48 / 48") and tab.is_disabled("Next move")
}

test "a replay runs to the end, starts over from there, and stops when someone steps" {
  tab = open_tab("/")
  tab.type("Move", "46")
  tab.click("Replay")
  wait(10s)
  expect tab.is_visible("48 / 48")

  tab.click("Replay")
  wait(5s)
  tab.click("Previous move")
  wait(10s)
  expect tab.is_visible("2 / 48")
}

test "an arrow key does one thing, whichever control has the focus" {
  tab = open_tab("/")
  tab.press_in("Move", "right")
  expect tab.is_visible("25 / 48")

  tab.press_in("Tile by tile", "right")
  expect tab.count(css(".numbers")) == 1 and tab.is_visible("25 / 48")
}

test "the page fits a phone" {
  set_time_limit(120s)
  tab = open_tab("/")
  tab.resize(360, 740)
  expect not tab.overflows_horizontally(css("html"))
  tab.click("New hand")
  expect not tab.overflows_horizontally(css("dialog"))
}

test "nothing that's done at random breaks the page" {
  set_time_limit(120s)
  open_tab("/").run_random_steps(80)
}

test "the page can be read in Spanish, and back in English" {
  tab = open_tab("/")
  tab.click("Español")
  expect tab.texts(css(".story h2")) == ["Jugada 24: Omara juega 0-2"]
  expect tab.has_text(css(".story"), "Chucho tiene 8 fichas, y los pases dejan solo 8 posibles.")

  tab.click("English")
  expect tab.is_visible("New hand")
}

// The hand, the step and the player at the bottom.
fn whereabouts(tab: BrowserTab) -> List<Text> {
  ["#hands", ".counter", ".player[data-side=south] b"].flat_map(part => tab.texts(css(part)))
}

const by_tile = "[role=tab]:first-child"
const by_number = "[role=tab]:last-child"

test "changing language keeps the hand, the step, the seat, the switch and the chart" {
  set_time_limit(120s)
  tab = open_tab("/")
  choose_hand(tab, "El pase de Lázaro")
  tab.type("Move", "8")
  for button in ["Lázaro's seat", "Show who really held it"] { tab.click(button) }
  for language in ["Español", "English"] {
    tab.click(css(by_number))
    tab.click(language)
    expect whereabouts(tab) == ["El pase de Lázaro", "8 / 44", "Lázaro"]
    expect tab.count(css(".numbers")) == 1
    tab.click(css(by_tile))
    expect tab.is_checked(css(".reveal input"))
  }

  choose_hand(tab, "El tranque del sábado")
  expect whereabouts(tab) == ["El tranque del sábado", "24 / 48", "Caridad"]
  expect not tab.is_checked(css(".reveal input"))
}

test "changing language keeps this tab's hand, and a reload opens the last one that was picked" {
  tab = open_tab("/")
  choose_hand(tab, "El pase de Lázaro")
  tab.type("Move", "8")
  choose_hand(open_tab("/"), "El tranque del sábado")
  tab.click("Español")
  expect whereabouts(tab) == ["El pase de Lázaro", "8 / 44", "Yamilé"]

  tab.reload()
  expect whereabouts(tab) == ["El tranque del sábado", "24 / 48", "Caridad"]
}

type Ordinal = Int where 0 <= it < 60
type Look = hand(Ordinal) | step(Ordinal) | seat(Ordinal) | switch | chart | other_tab(Ordinal)
type Looks = List<Look> where it.size <= 8

// Presses one of the buttons that match, counting round if there are too few.
fn press_one(tab: BrowserTab, buttons: Str, ordinal: Int) {
  at = ordinal % tab.count(css(buttons))
  tab.click(css(":nth-child({at + 1} of {buttons})"))
}

fn Look.make(self, tab: BrowserTab, other: BrowserTab) {
  match self {
    :hand(ordinal) | :other_tab(ordinal) => {
      chooser = if self is :hand(_) { tab } else { other }
      chooser.click(css("#hands"))
      press_one(chooser, "[role=menuitemradio]", ordinal)
    }
    :step(ordinal) => tab.type("Move", "{ordinal % 45}")
    :seat(ordinal) => press_one(tab, ".offered button", ordinal)
    :switch => for part in [by_tile, ".reveal input"] { tab.click(css(part)) }
    :chart => tab.click(css("[role=tab][aria-selected=false]"))
  }
}

test "wherever someone is, the other language and back leaves the page as it was" (looks: Looks) {
  set_time_limit(120s)
  (tab, other) = (open_at_end(saturday()), open_tab("/", browser: "club"))
  for look in looks { look.make(tab, other) }

  (place, shown) = (whereabouts(tab), tab.screen().lines()[1..].join("\n"))
  tab.click("Español")
  expect whereabouts(tab) == place
  tab.click("English")
  expect tab.screen().lines()[1..].join("\n") == shown
}

test "nothing that's done at random breaks a hand whose tiles are turned up" {
  set_time_limit(120s)
  tab = open_at_end(saturday())
  tab.click(each("Chucho's seat", "Correct Omara's tiles"))
  tab.run_random_steps(60)
}
