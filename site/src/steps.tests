// Steps that several page tests take.
import json
import test_tabs { BrowserTab, css, open_tab }
import ./rules/link
import ./rules/notebook { Notebook }
import ./rules/record { Record }
import ./rules/seat { Seat }
import ./rules/tile { Tile }

pub fn pick(tab: BrowserTab, tile: Str) { tab.click(css(".picker button[aria-label='{tile}']")) }

// Opens the form for a new hand, and gives South every nine.
pub fn pick_nines(tab: BrowserTab) {
  tab.click("New hand")
  for low in 0..=9 { pick(tab, "9-{low}") }
}

pub fn draft_nines() -> BrowserTab {
  tab = open_tab("/")
  pick_nines(tab)
  tab
}

pub fn open_nines(moves: Str) -> BrowserTab {
  tab = draft_nines()
  tab.type(css("#written-moves"), moves)
  tab.click("Save")
  tab
}

pub fn open_record(record: Record, browser: Str = "club") -> BrowserTab {
  open_tab("/#{link.pack(record)}", browser: browser)
}

pub fn open_at_end(record: Record) -> BrowserTab {
  tab = open_record(record)
  tab.click("Last move")
  tab
}

pub fn cell(tile: Tile) -> Text { ".cell[aria-label^='{tile.name()}:']" }

// Just these tiles' cells match, once `part` is added to their selector.
pub fn expect_just(tab: BrowserTab, wanted: [Tile], part: Str) {
  cells = wanted.map(cell).join(", ")
  expect tab.count(css(".cell{part}")) == wanted.size
  expect wanted.is_empty() or tab.count(css(":is({cells}){part}")) == wanted.size
}

// Picks a tile on the chart, unless it's picked already.
pub fn inspect(tab: BrowserTab, tile: Tile) {
  if tab.attribute(css(cell(tile)), "aria-pressed") != "true" { tab.click(css(cell(tile))) }
}

// Disputes a move, which is numbered from 1, and writes its note.
pub fn dispute_move(tab: BrowserTab, number: Int, note: Str) {
  tab.type("Move", "{number}")
  tab.click("Dispute this play")
  tab.type("What's the argument?", note)
}

// Goes through the disputes that are listed, and gives each one's button and note.
pub fn listed_notes(tab: BrowserTab) -> List<(Text, Text)> {
  tab.texts(css(".disputes button")).map(button => {
    tab.click(button)
    (button, tab.value("What's the argument?"))
  })
}

pub fn saved_text(tab: BrowserTab) -> Text {
  tab.stored(:unsent, "notebook") else panic("nothing was saved")
}

// Changes part of the saved text, which the page hears as it would another tab's change.
pub fn damage(tab: BrowserTab, sound: Str, damaged: Str) {
  saved = saved_text(tab)
  expect saved.contains(sound)
  tab.store(:unsent, "notebook", saved.replace(sound, damaged))
}

pub fn damage_and_reload(tab: BrowserTab, sound: Str, damaged: Str) {
  damage(tab, sound, damaged)
  tab.reload()
}

// The hand that was last opened, as it's saved.
pub fn saved_hand(tab: BrowserTab) -> Record {
  book = json.decode<Notebook>(saved_text(tab))
  book.hands[book.last_opened]
}

// Types in a player's tiles, at the last step.
pub fn turn_up(tab: BrowserTab, name: Str, tiles: Str) {
  tab.click("Turn up {name}'s tiles")
  tab.type(css("#written-tiles"), tiles)
  tab.click("Save")
}

// Opens "El tranque del sábado" at its last step, and turns up Omara's tile, so that her seat is
// offered.
pub fn open_with_omaras_tile() -> BrowserTab {
  tab = open_tab("/")
  tab.click("Last move")
  turn_up(tab, "Omara", "53")
  tab
}

// Names the tiles that are drawn inside a part of the page, in order.
pub fn tiles_in(tab: BrowserTab, part: Str) -> Text {
  List
    .filled_by(tab.count(css("{part} > .domino")), at => {
      tab.attribute(css("{part} > .domino:nth-of-type({at + 1})"), "aria-label")
        else panic("no name")
    })
    .join(" ")
}

// What the last step shows that each player had left, from South to West.
pub fn tiles_shown(tab: BrowserTab) -> List<Text> {
  Seat.all.map(seat => tiles_in(tab, ".left[data-holder={seat.name}]"))
}

pub fn shared_address(tab: BrowserTab) -> Text {
  tab.click("Share this hand")
  packed = tab.value(css("dialog input")).cut('#').1 else panic("the link has no hand")
  tab.click(css("dialog button", text: "Close"))
  "/#{packed}"
}

pub fn choose_hand(tab: BrowserTab, title: Str) {
  tab.click(css("#hands"))
  tab.click(css("[role=menuitemradio]", text: title))
}

// The hands in the menu.
pub fn titles(tab: BrowserTab) -> List<Text> {
  tab.click(css("#hands"))
  listed = tab.texts(css("[role=menuitemradio]"))
  tab.press("escape")
  listed
}

pub fn delete_hand(tab: BrowserTab) {
  for button in ["Delete this hand", "Delete"] { tab.click(button) }
}

// The hand, the step and the player at the bottom.
pub fn whereabouts(tab: BrowserTab) -> List<Text> {
  ["#hands", ".counter", ".player[data-side=south] b"].flat_map(part => tab.texts(css(part)))
}
