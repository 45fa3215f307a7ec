import test_tabs { TabStorageArea, css, open_tab }
import ../rules/games { nines_record }
import ../steps { open_nines }

with test_tabs

test "a link carries a hand to another browser, which keeps one copy of it" {
  tab = open_nines("95 p 53")
  tab.click("Dispute this play")
  tab.click("Share this hand")
  tab.click("Copy")
  copied = tab.copied() else panic("nothing was copied")
  (page, packed) = copied.cut('#')
  expect page.starts_with("http")

  address = "/#{packed else ""}"
  friend = open_tab(address, browser: "friend")
  expect friend.texts(css(".entry")) == ["9-5", "pass", "5-3"]
    and friend.texts(css(".disputed")) == ["5-3"]

  friend.visit(address)
  friend.click("Pass")
  friend.reload()
  expect friend.is_visible("4 / 4")

  friend.click(css("#hands"))
  expect friend.count(css("[role=menuitemradio]")) == 3
}

test "a damaged link says so, and leaves the page working" {
  tab = open_tab("/#eyJkcmFmdCI6")
  expect tab.is_visible("That link is damaged or cut short, so its hand couldn't be opened.")
  expect tab.count(css(".cell")) == 55
}

test "a link that's saved over a damaged notebook doesn't hide the damage" {
  open_tab("/").store(each(TabStorageArea.unsent, :local), "notebook", "nonsense")
  tab = open_tab("/#{link.pack(nines_record("95"))}")
  expect tab.texts(css(".entry")) == ["9-5"]
  expect tab.is_visible("The hands that were saved in this browser couldn't be read.")
}
