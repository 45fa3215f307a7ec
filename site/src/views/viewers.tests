import test_tabs { BrowserTab, css, open_tab }
import ../rules/games { nines_record, saturday }
import ../rules/link
import ../rules/record { Record }
import ../rules/samples
import ../rules/tile { Tile }
import ../steps {
  choose_hand, delete_hand, dispute_move, inspect, open_at_end, open_record, pick, tiles_in,
  tiles_shown, turn_up,
}

with test_tabs

fn offered(tab: BrowserTab) -> List<Text> { tab.texts(css(".viewers .name")) }

// Names whoever sits at the bottom, whose seat has to be the one that's pressed.
fn viewer(tab: BrowserTab) -> Text {
  at_bottom = tab.texts(css(".player[data-side=south] b"))
  expect offered(tab).is_empty()
    or tab.texts(css(".viewers [aria-pressed=true] .name")) == at_bottom
  at_bottom[0]
}

test "just the seats of the players whose tiles are known are offered" {
  set_time_limit(120s)
  tab = open_tab("/")
  expect offered(tab) == ["Caridad"]
  tab.click("Turn up the tiles")
  expect tab.is_visible("48 / 48") and tab.is_focused(css("#result"))
  turn_up(tab, "Omara", "53")
  expect offered(tab) == ["Caridad", "Omara"] and viewer(tab) == "Caridad"

  expect offered(open_record(samples.false_pass)) == ["Yamilé", "Lázaro"]
  expect offered(open_record(nines_record("95"))).is_empty()
}

test "a dispute offers its player's seat, where the table, odds and choices are that player's" {
  set_time_limit(120s)
  tab = open_record(saturday())
  dispute_move(tab, 44, "¿Por qué trancó?")
  expect tab.is_visible("3-3: Chucho")
  tab.click("See it from Omara's seat")
  expect tab.is_visible("43 / 48") and viewer(tab) == "Omara" and tab.count(css(".seat-offer")) == 0
  expect tab.value("What's the argument?") == "¿Por qué trancó?"
  expect tiles_in(tab, ".board .hand") == "5-3 9-5"
  expect tab.texts(css(".ledger li"))
    == ["W Omara 2", "S Caridad 2", "E Chucho 4", "N Ibrahim 2", "z Asleep 15", "Played 30", "= 55"]

  inspect(tab, Tile(3, 3))
  expect tab.texts(css(".case b")) == ["Caridad", "Chucho", "Ibrahim", "Asleep"]
  expect tab.texts(css(".reason")) == ["7%", "75%", "7%", "12%"]
  expect tab.is_visible("What Omara could play next")
  expect tab.texts(css(".choices th"))[2..] == ["Pips left", "Caridad", "Chucho", "Ibrahim"]
  expect tab.texts(css(".choices td:not(:first-child)"))
    == ["3 · 7", "14", "37%", "100%", "33%", "7 · 9", "8", "72%", "0%", "51%"]
  expect tab.attribute(css(".choice:has(.badge) svg"), "aria-label") == "5-9"

  for button in ["Before 25: Caridad plays 2-8", "See it from Caridad's seat"] { tab.click(button) }
  expect tab.is_visible("24 / 48") and viewer(tab) == "Caridad"
}

test "a dispute says when its player's seat needs their tiles" {
  tab = open_record(samples.blocked)
  dispute_move(tab, 44, "")
  expect tab.texts(css(".seat-offer"))
    == ["Seeing it from that seat needs Omara's tiles, which are turned up once the hand is over."]
}

test "the seat of a player who went out needs nothing entered" {
  tab = open_record(samples.false_pass)
  tab.type("Move", "8")
  tab.click("Lázaro's seat")
  inspect(tab, Tile(8, 1))
  expect tab.texts(css(".case b")) == ["Yamilé", "Eliades", "Celia", "Asleep"]
  expect tab.texts(css(".reason")).filter(it => it.ends_with("%")) == ["26%", "26%", "48%"]
  expect tab.count(css(".case[data-holder=east] .crossed")) == 1
  expect tab.is_visible("Lázaro could have played 8-7 or 8-8.")
}

test "everyone keeps their name, letter and color, and the result is the same from any seat" {
  set_time_limit(120s)
  tab = open_at_end(Record { ..saturday(), names: ["", "", "", ""] })
  tab.click("East's seat")
  expect tab.texts(css(".player .nameplate")) == ["E East", "N North", "W West", "S South"]
  expect viewer(tab) == "East" and tab.count(css(".player[data-holder=south] .backs i")) == 2
  for (player, letter) in [("south", "S"), ("east", "E"), ("north", "N"), ("west", "W")] {
    expect tab.texts(css(".letter[data-holder={player}]")).all(it => it == letter)
  }

  expect tab.texts(css(".entry[data-holder=east]"))[0] == "9-1"
  expect tab.is_visible("Move 1: South plays 9-9")
    and tab.is_visible("East and West win 22 points.")
  expect tiles_shown(tab) == ["3-0 4-4", "0-0 2-2 3-3 6-0", "4-1 4-2", "5-3"]

  tab.click("Correct West's tiles")
  tab.type(css("#written-tiles"), "44")
  tab.click("Save")
  expect tab.is_visible("The 4-4 is South's.")
}

test "a correction from another seat keeps that seat, unless it clears that player's tiles" {
  set_time_limit(120s)
  tab = open_record(saturday())
  for button in ["Omara's seat", "Edit this hand"] { tab.click(button) }
  tab.type("Title", "Domingo")
  tab.click("Save")
  expect viewer(tab) == "Omara"

  tab.click("Edit this hand")
  for tile in ["4-4", "5-3"] { pick(tab, tile) }
  for button in ["Save", "Clear", "Last move"] { tab.click(button) }
  expect viewer(tab) == "Caridad" and offered(tab) == ["Caridad", "Chucho", "Ibrahim"]
  expect tiles_shown(tab) == ["3-0 5-3", "0-0 2-2 3-3 6-0", "4-1 4-2", ""]
}

test "a seat whose tiles are cleared, here or in another tab, goes back to South for good" {
  set_time_limit(120s)
  (tab, other) = (open_at_end(saturday()), open_at_end(saturday()))
  tab.click("Omara's seat")
  expect viewer(other) == "Caridad"

  clearer = each(tab, other)
  for button in ["Clear Omara's tiles", "Clear"] { clearer.click(button) }
  expect viewer(tab) == "Caridad"
  turn_up(clearer, "Omara", "53")
  expect viewer(tab) == "Caridad"
}

test "taking back the play that went out goes back to South, and moves are entered as before" {
  tab = open_at_end(samples.false_pass)
  for button in ["Lázaro's seat", "Take back the last move"] { tab.click(button) }
  expect viewer(tab) == "Yamilé" and tab.is_visible("What did Lázaro do?")
  tab.click("Play 1-0")
  expect viewer(tab) == "Yamilé" and offered(tab) == ["Yamilé", "Lázaro"]
}

type Opening = reload | menu | link | deletion

test "however a hand is opened, it's from South" {
  set_time_limit(120s)
  tab = open_record(Record { ..saturday(), title: "Domingo" })
  tab.click("Omara's seat")
  match Opening.all[each(0..Opening.all.size)] {
    :reload => tab.reload()
    :menu => choose_hand(tab, "El pase de Lázaro")
    :link => tab.visit("/#{link.pack(Record { ..saturday(), title: "Domingo" })}")
    :deletion => {
      // That leaves first a hand in which West's tiles are known too.
      other = open_tab("/", browser: "club")
      for title in ["El tranque del sábado", "Domingo"] {
        choose_hand(other, title)
        delete_hand(other)
      }
    }
  }

  expect tab.attribute(css(".player[data-side=south]"), "data-holder") == "south"
  expect tab.count(css(".viewers button[data-holder=west]")) == 1
}
