import test_tabs { BrowserTab, css, open_blank_tab, open_tab }
import ../steps { damage_and_reload, delete_hand, open_nines, pick_nines, saved_text, titles }

with test_tabs

fn download(tab: BrowserTab) -> Text {
  tab.click("Download the saved text")
  (tab.downloads().last() else panic("no file was given")).text()
}

// Only "El pase de Lázaro" is dealt the 1-1.
const double_one = `{"high":1,"low":1}`
const eleven_one = `{"high":11,"low":1}`
const one_is_unread = "One hand that was saved in this browser couldn't be read."
const all_are_unread = "The hands that were saved in this browser couldn't be read."

test "a hand that can't be read costs no other, and its text is kept until it's discarded" {
  set_time_limit(120s)
  tab = open_nines("95 p 53")
  tab.click("Dispute this play")
  tab.type("What's the argument?", "Why not 5-5?")
  damage_and_reload(tab, double_one, eleven_one)
  expect titles(tab) == ["El tranque del sábado", "Untitled hand"]
  expect tab.is_visible(one_is_unread)
  tab.click("Before 3: North plays 5-3")
  expect tab.value("What's the argument?") == "Why not 5-5?"

  for button in ["Last move", "Play 3-1"] { tab.click(button) }
  tab.reload()
  expect tab.texts(css(".entry")) == ["9-5", "pass", "5-3", "3-1"] and tab.is_visible(one_is_unread)
  file = download(tab)
  expect file.starts_with(`{"title":"El pase de Lázaro",`) and file.ends_with(`"disputes":[]}`)
  expect file.contains(eleven_one) and not file.contains("Why not")

  for answer in ["Cancel", "Discard"] {
    tab.click("Discard that text")
    tab.click(answer)
    tab.reload()
    expect tab.count(css(".unread")) == Int(answer == "Cancel")
  }

  expect titles(tab) == ["El tranque del sábado", "Untitled hand"]
}

test "a notebook that's nonsense is offered whole, even after a new hand is saved" {
  tab = open_tab("/")
  tab.store(:unsent, "notebook", "nonsense")
  tab.reload()
  expect titles(tab) == ["El tranque del sábado", "El pase de Lázaro"]
  expect tab.is_visible(all_are_unread) and download(tab) == "nonsense"

  pick_nines(tab)
  tab.click("Save")
  tab.reload()
  expect titles(tab).size == 3 and tab.is_visible(all_are_unread) and download(tab) == "nonsense"
}

test "damage adds up, outlasts every hand, and is discarded only as far as it was offered" {
  set_time_limit(120s)
  tab = open_nines("95")
  damage_and_reload(tab, double_one, eleven_one)
  tab.click("Pass")
  damage_and_reload(
    tab,
    `"pass"],"turned_up":[],"disputes":[]`,
    `"paso"],"turned_up":[],"disputes":[]`,
  )
  delete_hand(tab)
  expect tab.is_visible("2 hands that were saved in this browser couldn't be read.")
  expect download(tab).contains(eleven_one) and download(tab).contains("paso")

  tab.click("Discard that text")
  damage_and_reload(open_tab("/"), `"Caridad",`, `"Caridad","Fifth",`)
  tab.click("Discard")
  expect tab.is_visible(one_is_unread) and download(tab).contains("Fifth")
}

test "damage to what an earlier version saved in :local is treated in the same way" {
  set_time_limit(120s)
  earlier = saved_text(open_nines("95"))
  tab = open_blank_tab(browser: "upgraded")
  tab.store(:local, "notebook", earlier.replace(double_one, eleven_one))
  tab.visit("/")
  tab.click("Pass")
  tab.reload()
  expect tab.texts(css(".entry")) == ["9-5", "pass"] and download(tab).contains(eleven_one)

  for button in ["Discard that text", "Discard"] { tab.click(button) }
  tab.reload()
  expect tab.count(css(".unread")) == 0

  // Those hands stand in for a notebook that's nonsense, and the discarded text doesn't come back.
  tab.store(:unsent, "notebook", "nonsense")
  tab.reload()
  expect titles(tab) == ["El tranque del sábado", "Untitled hand"] and download(tab) == "nonsense"
}

test "the notice and its file are in Spanish too" {
  tab = open_nines("95")
  damage_and_reload(tab, double_one, eleven_one)
  tab.click("Español")
  expect tab.is_visible("No se pudo leer una data guardada en este navegador.")
  tab.click("Descargar el texto guardado")
  expect tab.downloads().map(file => file.name) == ["datas-ilegibles.txt"]
}
