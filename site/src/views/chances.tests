import test_tabs { BrowserTab, css, open_tab }
import ../rules/draft { Draft }
import ../rules/games { nines, omaras_choice, tiles, turned_up }
import ../steps { open_nines, open_record }

with test_tabs

test "each number's ten tiles are counted, with each player's chance of holding one" {
  tab = open_tab("/")
  tab.type("Move", "27")
  tab.click("Number by number")

  // Chucho has the 0-0 and the 6-0, and Ibrahim has just passed on blanks. So the 5-0 is one of
  // Omara's four tiles, or of the fifteen that are asleep.
  expect tab.texts(css(".numbers tbody td"))[..7] == ["0", "5", "2", "3", "100%", "0%", "21%"]
  expect tab.count(css(".numbers tbody tr")) == 10
}

test "South's choices are listed on South's turn, with the one that was made" {
  tab = open_tab("/")
  tab.type("Move", "24")

  // Ibrahim has four of 23 tiles, of which 10, 6, 10 and 4 would answer these plays.
  expect tab.texts(css(".choices td:nth-child(2)")) == ["2 · 3", "0 · 3", "2 · 4", "0 · 8"]
  expect tab.texts(css(".choices [data-holder=north]")) == ["92%", "73%", "92%", "56%"]
  expect tab.texts(css(".choices [data-holder=east]")) == ["100%", "100%", "100%", "100%"]
  expect tab.attribute(css(".choice:has(.badge) svg"), "aria-label") == "2-8"

  tab.click("Next move")
  expect tab.count(css(".choices")) == 0
}

test "each player has their own chance of answering a choice" {
  // After the 9-3, only a three will do. West has passed on those, and eight of the 43 hidden tiles
  // have one. East has nine of the 33 that West doesn't, and misses all eight 5.3% of the time.
  tab = open_nines("95 55 53 p")
  expect tab.texts(css(".choices tr:has([aria-label='9-3']) .meter")) == ["95%", "95%", "0%"]
}

test "no plays are listed while the passes can't all be true" {
  moves = "44 p 48 41 p p 87 16 p p 77 79 p p 62 93 p p 30 24"
  tab = open_record(Draft { picked: tiles("32 40 44 54 60 70 76 94 95 96"), moves }.finish())
  expect tab.is_visible("What did South do?") and tab.count(css(".play")) == 6
  expect tab.has_text(css(".story"), "can't all be true") and tab.count(css(".choices")) == 0
}

fn pips_left(tab: BrowserTab, plays: [Text]) -> List<Text> {
  plays.flat_map(play => tab.texts(css(".choices tr:has([aria-label='{play}']) td:nth-child(3)")))
}

test "each choice has the pips that it would leave in the hand" {
  tab = open_tab("/")
  expect tab.texts(css(".choices th"))[2] == "Pips left"
  expect pips_left(tab, ["0-3", "0-4", "2-3", "2-8"]) == ["27", "26", "25", "20"]
  expect pips_left(open_record(omaras_choice()), ["5-3", "5-9"]) == ["14", "8"]
}

test "a tile that fits both ends leaves the same pips on either" {
  // South had 135, and has laid the 9-5. The 9-3 fits both the nine and the three.
  expect pips_left(open_nines("95 55 53 p"), ["9-3", "3-9"]) == ["109", "109"]
}

test "the opening play is marked as chosen, whichever way round it was typed" {
  (moves, chosen) = each(("49 91 p p", "9-4"), ("94 91 p p", "9-4"), ("03 31", "3-0"))
  tab = open_record(Draft { picked: tiles("30 32 40 44 55 66 82 94 97 99"), moves }.finish())
  tab.type("Move", "0")
  expect tab.texts(css(".choice .badge")) == ["chosen"]
  expect tab.attribute(css(".choice:has(.badge) svg"), "aria-label") == chosen
}

test "so is another player's opening play, from their seat" {
  record =
    Draft { picked: tiles(nines), opener: :east, moves: "{each("25", "52")} p p p p" }.finish()
  tab = open_record(turned_up(record, east: "00 10 11 20 21 22 30 31 32"))
  tab.click("East's seat")
  expect tab.texts(css(".choice .badge")) == ["chosen"]
  expect tab.attribute(css(".choice:has(.badge) svg"), "aria-label") == "5-2"
}
