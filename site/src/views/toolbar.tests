import test_tabs { TabStorageArea, css, open_blank_tab, open_tab }
import ../steps { open_nines }

with test_tabs

test "the hand that was open is still open after a reload" {
  tab = open_tab("/")
  tab.click(css("#hands"))
  tab.click("El pase de Lázaro")
  tab.reload()
  expect tab.texts(css("#hands")) == ["El pase de Lázaro"]
}

test "deleting asks first, and another tab on that hand moves on" {
  (tab, other) = (open_tab("/"), open_tab("/"))
  tab.click("Delete this hand")
  tab.click("Cancel")
  expect tab.texts(css("#hands")) == ["El tranque del sábado"]

  other.click("Last move")
  tab.click("Delete this hand")
  tab.click("Delete")
  expect other.texts(css("#hands")) == ["El pase de Lázaro"] and other.is_visible("44 / 44")

  tab.click("Delete this hand")
  tab.click("Delete")
  expect tab.texts(css("#hands")) == ["El tranque del sábado"]
}

test "a damaged notebook gives way to the samples, and the page says so" {
  notice = "The hands that were saved in this browser couldn't be read."
  tab = open_tab("/")
  expect not tab.is_visible(notice)

  area = each(TabStorageArea.unsent, :local)
  tab.store(area, "notebook", each("nonsense", `{"hands":{},"last_opened":""}`))
  tab.reload()
  expect tab.texts(css("#hands")) == ["El tranque del sábado"] and tab.is_visible(notice)
}

test "a hand outlasts a power cut" {
  // A test can't kill the browser, so this undoes what a killed one may lose: the writes to :local.
  tab = open_nines("95 p 53")
  for key in tab.stored_keys(:local) { tab.store(:local, key, none, is_heard: false) }

  tab.reload()
  expect tab.texts(css(".entry")) == ["9-5", "pass", "5-3"]
}

test "the hands that an earlier version saved in :local are carried over" {
  tab = open_blank_tab(browser: "upgraded")
  tab.store(:local, "notebook", open_nines("95 p").stored(:unsent, "notebook"))
  tab.visit("/")
  tab.click("Play 5-3")
  tab.reload()
  expect tab.texts(css(".entry")) == ["9-5", "pass", "5-3"]

  for button in ["Delete this hand", "Delete"] { tab.click(button) }
  tab.reload()
  tab.click(css("#hands"))
  expect tab.count(css("[role=menuitemradio]")) == 2
}
