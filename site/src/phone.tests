// Whatever the players are called, the page has to fit a phone.
import test_tabs { BrowserTab, css }
import ./rules/games { nines_record }
import ./rules/record { Record }
import ./rules/tile { Tile }
import ./steps { open_record }

with test_tabs

fn open_on_phone(record: Record, name: Str, is_spanish: Bool) -> BrowserTab {
  tab = open_record(Record { ..record, names: [name, name, name, name] })
  if is_spanish { tab.click("Español") }
  tab.resize(360, 740)
  tab
}

fn go_to(tab: BrowserTab, step: Int) { tab.type(css(".transport input"), "{step}") }

test "four names of twenty Ws don't make a phone's page scroll sideways" {
  set_time_limit(240s)
  var record = nines_record("95 p 53 31")
  record.disputes[Tile(5, 3)] = "first"
  record.disputes[Tile(3, 1)] = "second"
  tab = open_on_phone(record, "W".repeat(20), each(false, true))
  for step in 0..=4 {
    go_to(tab, step)
    expect (step, tab.overflows_horizontally(css("html"))) == (step, false)
  }
}
