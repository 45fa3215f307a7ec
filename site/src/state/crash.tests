// After a crash the page opens on an out-of-date notebook, and the latest is put back over it a
// moment later. These tests do the putting back themselves, and test/crash.py has a real crash.
import json
import test_tabs { BrowserTab, css, open_tab }
import ../rules/games { nines_record }
import ../rules/link
import ../rules/notebook { Notebook }
import ../rules/record { Record }
import ../steps { delete_hand, open_record, pick_nines, saved_text }

with test_tabs

fn hand(title: Str) -> Record { Record { ..nines_record("95"), title } }

type Deed = link(title: Text) | enter | pass | delete | reload

fn Deed.make(self, tab: BrowserTab) {
  match self {
    :link(title) => tab.visit("/#{link.pack(hand(title))}")
    :enter => {
      pick_nines(tab)
      tab.click("Save")
    }
    :pass => tab.click("Pass")
    :delete => delete_hand(tab)
    :reload => tab.reload()
  }
}

// The hand that's showing, and all that are saved.
fn outcome(tab: BrowserTab) -> (List<Text>, List<Record>) {
  (tab.texts(css("#hands, .counter")), json.decode<Notebook>(saved_text(tab)).hands.values())
}

test "a crash leaves the hands that there would have been without it, and the same one open" {
  set_time_limit(120s)
  (before, after): (List<Deed>, List<Deed>) = each(
    ([:link("Dos")], [:link("Tres")]),
    ([:link("Dos")], [:link("Dos")]),
    ([:link("Dos")], [:link("Uno")]),
    ([:pass], [:link("Uno")]),
    ([:delete], [:link("Uno")]),
    ([:link("Dos")], [:enter]),
    ([:link("Dos")], [:link("Tres"), :link("Cuatro"), :link("Tres")]),
    ([:link("Dos")], [:link("Tres"), :pass]),
    ([:link("Dos")], [:link("Tres"), :reload]),
    ([:link("Dos")], [:link("Tres"), :delete]),
  )
  sound = open_record(hand("Uno"))
  out_of_date = saved_text(sound)
  for deed in before { deed.make(sound) }
  latest = saved_text(sound)

  crashed = open_tab("/", browser: "crashed")
  crashed.store(:unsent, "notebook", out_of_date)
  crashed.reload()

  // A browser may bring back other tabs too, and each hears what's put back.
  _ = open_tab("/", browser: "crashed")
  for deed in after {
    for tab in [sound, crashed] { deed.make(tab) }
  }

  crashed.store(:unsent, "notebook", latest)
  expect outcome(crashed) == outcome(sound)
  for tab in [sound, crashed] { tab.reload() }
  expect outcome(crashed) == outcome(sound)
}

test "what another tab does to a link's hand isn't taken for a crash" {
  tab = open_record(hand("Uno"))
  other = open_tab("/", browser: "club")
  each(Deed.pass, :delete).make(other)
  expect outcome(tab).1.count(kept => kept.title == "Uno")
    == other.count(css("#hands", text: "Uno"))
  expect not outcome(tab).1.has(hand("Uno"))
}

test "nor is storage that has been cleared" {
  tab = open_record(hand("Uno"))
  tab.store(:unsent, "notebook", none)
  expect tab.stored(:unsent, "notebook") is none
  expect tab.texts(css("#hands")) == ["El tranque del sábado"]
}

test "the hand, the step and the switch stay as they were each time that the notebook is put back" {
  tab = open_record(hand("Dos"))
  latest = saved_text(tab)
  tab.visit("/#{link.pack(hand("Tres"))}")
  for button in ["Previous move", "Show who really held it"] { tab.click(button) }
  for _ in 0..2 {
    tab.store(:unsent, "notebook", latest)
    expect outcome(tab).0 == ["Tres", "0 / 1"] and tab.is_checked("Show who really held it")
  }
}
