// What's kept in the browser. crash.tests has recovery, and views/unread.tests has more on damage.
import test_tabs { TabStorageArea, css, open_blank_tab, open_tab }
import ../steps { choose_hand, delete_hand, open_nines, saved_text, titles }

with test_tabs

test "the hand that was open is still open after a reload" {
  tab = open_tab("/")
  choose_hand(tab, "El pase de Lázaro")
  tab.reload()
  expect tab.texts(css("#hands")) == ["El pase de Lázaro"]
}

test "a damaged notebook gives way to the samples, and the page says so" {
  notice = "The hands that were saved in this browser couldn't be read."
  tab = open_tab("/")
  expect not tab.is_visible(notice)

  area = each(TabStorageArea.unsent, :local)
  tab.store(area, "notebook", each("nonsense", `{"hands":{},"last_opened":""}`))
  tab.reload()
  expect tab.texts(css("#hands")) == ["El tranque del sábado"] and tab.is_visible(notice)
}

test "a hand outlasts a power cut" {
  // A killed browser may lose its writes to :local, so this undoes them all. test/crash.py kills a
  // real one.
  tab = open_nines("95 p 53")
  for key in tab.stored_keys(:local) { tab.store(:local, key, none, is_heard: false) }

  tab.reload()
  expect tab.texts(css(".entry")) == ["9-5", "pass", "5-3"]
}

test "the hands that an earlier version saved in :local are carried over" {
  tab = open_blank_tab(browser: "upgraded")
  tab.store(:local, "notebook", saved_text(open_nines("95 p")))
  tab.visit("/")
  tab.click("Play 5-3")
  tab.reload()
  expect tab.texts(css(".entry")) == ["9-5", "pass", "5-3"]

  delete_hand(tab)
  tab.reload()
  expect titles(tab).size == 2
}
