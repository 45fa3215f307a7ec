import test_tabs { TabStorageArea, css, open_tab }
import ../rules/games { nines_record }
import ../rules/link
import ../rules/record { Record }
import ../rules/tile { Tile }
import ../steps {
  choose_hand, delete_hand, dispute_move, listed_notes, open_nines, open_record, shared_address,
  titles, whereabouts,
}

with test_tabs

test "a link carries a hand to another browser, which keeps one copy of it" {
  tab = open_nines("95 p 53")
  tab.click("Dispute this play")
  tab.click("Share this hand")
  tab.click("Copy")
  copied = tab.copied() else panic("nothing was copied")
  (page, packed) = copied.cut('#')
  expect page.starts_with("http")

  address = "/#{packed else ""}"
  friend = open_tab(address, browser: "friend")
  expect friend.texts(css(".entry")) == ["9-5", "pass", "5-3"]
    and friend.texts(css(".disputed")) == ["5-3"]

  friend.visit(address)
  friend.click("Pass")
  friend.reload()
  expect friend.is_visible("4 / 4")

  expect titles(friend).size == 3
}

test "a damaged link says so, and leaves the page working" {
  tab = open_tab("/#eyJkcmFmdCI6")
  expect tab.is_visible("That link is damaged or cut short, so its hand couldn't be opened.")
  expect tab.count(css(".cell")) == 55
}

test "a link that's saved over a damaged notebook doesn't hide the damage" {
  open_tab("/").store(each(TabStorageArea.unsent, :local), "notebook", "nonsense")
  tab = open_tab("/#{link.pack(nines_record("95"))}")
  expect tab.texts(css(".entry")) == ["9-5"]
  expect tab.is_visible("The hands that were saved in this browser couldn't be read.")
}

test "a hand that's shared again with another note arrives with both" {
  set_time_limit(120s)
  tab = open_nines("95 p 53 31")
  dispute_move(tab, 3, "first")
  earlier = shared_address(tab)
  dispute_move(tab, 4, "second")
  later = shared_address(tab)

  friend = open_tab(earlier, browser: "friend")
  expect listed_notes(friend).map(it => it.1) == ["first"]
  for _ in 0..2 {
    friend.visit(later)
    expect listed_notes(friend).map(it => it.1) == ["first", "second"] and titles(friend).size == 4
  }
}

test "a link opens the hand as it was sent, whichever part differs from one that's kept" {
  set_time_limit(120s)
  var kept = nines_record("95 p 53")
  kept.disputes[Tile(5, 3)] = "first"
  sent = each(
    Record { ..kept, title: "Jueves" },
    Record { ..kept, names: ["South", "East", "Beny", "West"] },
    Record { ..kept, disputes: Map.of([Tile(5, 3)], tile => (tile, "reworded")) },
    Record { ..kept, disputes: Map() },
  )
  tab = open_record(kept)
  for record in [sent, kept] {
    tab.visit("/#{link.pack(record)}")
    expect link.unpack(shared_address(tab)[2..]) == record and titles(tab).size == 4
  }
}

test "a link to a hand that's kept opens that one, and brings it back once it's deleted" {
  set_time_limit(120s)
  tab = open_tab("/")
  choose_hand(tab, "El pase de Lázaro")
  address = shared_address(tab)
  choose_hand(tab, "El tranque del sábado")
  tab.visit(address)
  expect tab.texts(css("#hands")) == ["El pase de Lázaro"] and titles(tab).size == 2

  delete_hand(tab)
  tab.visit(address)
  expect whereabouts(tab) == ["El pase de Lázaro", "0 / 44", "Yamilé"] and titles(tab).size == 2
  tab.reload()
  expect whereabouts(tab) == ["El pase de Lázaro", "0 / 44", "Yamilé"] and titles(tab).size == 2
}
