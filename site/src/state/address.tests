// The place that travels in the link to the other language. views/sharing.tests has a hand's link.
import test_tabs { css, open_tab }
import ../rules/games { saturday }
import ../rules/record { Record }
import ../steps { choose_hand, delete_hand, open_at_end, open_record, shared_address, whereabouts }

with test_tabs

const by_tile = "[role=tab]:first-child"
const by_number = "[role=tab]:last-child"

test "changing language keeps the hand, the step, the seat, the switch and the chart" {
  set_time_limit(120s)
  tab = open_tab("/")
  choose_hand(tab, "El pase de Lázaro")
  tab.type("Move", "8")
  for button in ["Lázaro's seat", "Show who really held it"] { tab.click(button) }
  for language in ["Español", "English"] {
    tab.click(css(by_number))
    tab.click(language)
    expect whereabouts(tab) == ["El pase de Lázaro", "8 / 44", "Lázaro"]
    expect tab.count(css(".numbers")) == 1
    tab.click(css(by_tile))
    expect tab.is_checked(css(".reveal input"))
  }

  choose_hand(tab, "El tranque del sábado")
  expect whereabouts(tab) == ["El tranque del sábado", "24 / 48", "Caridad"]
  expect not tab.is_checked(css(".reveal input"))
}

test "changing language keeps this tab's hand, and a reload opens the last one that was picked" {
  tab = open_tab("/")
  choose_hand(tab, "El pase de Lázaro")
  tab.type("Move", "8")
  choose_hand(open_tab("/"), "El tranque del sábado")
  tab.click("Español")
  expect whereabouts(tab) == ["El pase de Lázaro", "8 / 44", "Yamilé"]

  tab.reload()
  expect whereabouts(tab) == ["El tranque del sábado", "24 / 48", "Caridad"]
}

test "a link that's shared after changing language opens its hand afresh" {
  tab = open_at_end(saturday())
  for button in ["Chucho's seat", "Español", "English"] { tab.click(button) }
  tab.visit(shared_address(tab))
  expect whereabouts(tab) == ["El tranque del sábado", "24 / 48", "Caridad"]
}

test "a place in a hand that has since been deleted is ignored" {
  tab = open_at_end(saturday())
  tab.click("Chucho's seat")
  address = tab.attribute("Español", "href") else panic("the link has no address")
  delete_hand(tab)
  tab.visit("/{address}")
  expect whereabouts(tab) == ["El tranque del sábado", "24 / 48", "Caridad"]
  expect tab.count(css(".toast")) == 0
}

test "wherever someone is, the other language and back leaves the page as it was" {
  set_time_limit(120s)
  (step, player) = each((0, "Caridad"), (13, "Chucho"), (37, "Ibrahim"), (48, "Omara"))
  tab = open_record(Record { ..saturday(), title: "Domingo" })
  tab.type("Move", "{step}")
  tab.click("{player}'s seat")
  if each(false, true) { tab.click("Show who really held it") }
  tab.click(css(each(by_tile, by_number)))
  choose_hand(open_tab("/", browser: "club"), "El pase de Lázaro")

  shown = tab.screen().lines()[1..].join("\n")
  tab.click("Español")
  expect whereabouts(tab) == ["Domingo", "{step} / 48", player]
  tab.click("English")
  expect tab.screen().lines()[1..].join("\n") == shown
}
