import test_tabs { BrowserTab, css, open_tab }
import ../rules/games { north_is_doubted, omaras_choice, saturday, tiles }
import ../rules/record { Record }
import ../rules/samples
import ../steps { open_at_end, open_nines, open_record, tiles_in }

test "the table shows the line, the hands and what each seat has passed on" with test_tabs {
  tab = open_tab("/")
  tab.type("Move", "0")
  expect tab.is_visible("Caridad opens") and tab.count(css(".hand .domino")) == 10

  // Caridad lays the double five, and Chucho passes.
  tab.type("Move", "9")
  expect tab.count(css(".laid:has(.latest) .pip")) == 10
  tab.type("Move", "10")
  expect tab.count(css(".laid")) == 8 and tab.count(css(".hand .domino")) == 7
  expect tab.count(css(".latest")) == 0
  expect tab.count(css("[data-holder=east] .backs i")) == 9
  expect tab.count(css("[data-holder=west] .backs i")) == 8
  expect tab.texts(css("[data-holder=east] .lacks")) == ["Passed on 4 5 7"]
    and tab.count(css(".lacks")) == 1
  expect tab.texts(css(".to-move b")) == ["Ibrahim"]
  expect tab.is_visible("Open: 5 and 7")
}

test "a tile is drawn with its matching half toward the line" with test_tabs {
  tab = open_tab("/")
  tab.click("Move 5: Caridad plays 9-4")
  expect tab.attribute(css(".laid:has(.latest)"), "transform") == "translate(-1.5 0) rotate(180)"
  expect tab.count(css(".laid:has(.latest) .pip[cx^='-']")) == 9
}

test "a number is shown as passed on from the pass until a play contradicts it" with test_tabs {
  tab = open_nines("95 p 53 31 94 15")
  for (step, shown) in [(1, ""), (2, "Passed on 5 9"), (5, "Passed on 5 9"), (6, "")] {
    tab.type("Move", "{step}")
    expect tab.texts(css(".lacks")).join(", ") == shown
  }
}

// What's shown by each player's name, from South to West, wherever they sit.
fn pips_shown(tab: BrowserTab) -> List<Text> {
  Seat.all.flat_map(player => tab.texts(css(".player[data-holder={player.name}] .pip-count")))
}

fn pips_spoken(tab: BrowserTab, player: Seat) -> Text {
  tab.name_of(css(".player[data-holder={player.name}] .pip-count"))
}

test "each player's pips are by their name, as one number or as a range" with test_tabs {
  (moves, expected) = each(
    (0, ["99", "32–143, about 88", "32–143, about 88", "32–143, about 88"]),
    (6, ["68", "31–123, about 76", "30–131, about 82", "30–131, about 82"]),
    (24, ["30", "60", "17–59, about 38", "17–59, about 38"]),
    (48, ["11", "16", "8–11, about 9", "3–8, about 7"]),
  )
  tab = open_record(Record {
    ..samples.blocked,
    names: ["", "", "", ""],
    moves: samples.blocked.moves[..moves],
    disputes: Map(),
  })

  tab.type("Move", "{moves}")
  expect pips_shown(tab) == expected.map(figures => "{figures} pips")
}

test "a range allows for the tiles that the other players need" with test_tabs {
  expect pips_shown(open_record(omaras_choice()))
    == ["22 pips", "6–29, about 21 pips", "13–19, about 15 pips", "7–23, about 14 pips"]
}

test "whoever has gone out holds 0, from their own seat too" with test_tabs {
  tab = open_at_end(samples.false_pass)
  expect pips_shown(tab) is ["6 pips", _, _, "0 pips"]
  tab.click("Lázaro's seat")
  expect pips_shown(tab)[3] == "0 pips"
  tab.click("Previous move")
  expect pips_shown(tab)[3] == "1 pip"
}

test "the pips are what the showing seat could tell, whatever has been turned up" with test_tabs {
  set_time_limit(120s)
  tab = open_at_end(saturday())
  tab.click("Show who really held it")
  expect pips_shown(tab) == ["11 pips", "16 pips", "8–11, about 9 pips", "3–8, about 7 pips"]

  tab.click("Omara's seat")
  tab.type("Move", "43")
  expect pips_shown(tab)
    == ["6–29, about 21 pips", "13–19, about 15 pips", "7–23, about 14 pips", "22 pips"]
  expect pips_spoken(tab, :south) == "Caridad holds from 6 to 29 pips, about 21"
  expect pips_spoken(tab, :west) == "Omara holds 22 pips"
}

test "the pips at the bottom are the sum of the tiles there, from every seat" with test_tabs {
  set_time_limit(120s)
  tab = open_record(saturday())
  tab.click("{each("Caridad", "Chucho", "Ibrahim", "Omara")}'s seat")
  for step in 0..=48 by 4 {
    tab.type("Move", "{step}")
    sum = tiles(tiles_in(tab, ".board .hand")).sum(tile => Int(tile.high) + tile.low)
    expect tab.texts(css("[data-side=south] .pip-count")) == ["{sum} pips"]
  }
}

test "no range is given while the passes can't all be true" with test_tabs {
  tab = open_record(north_is_doubted())
  expect pips_shown(tab).count(shown => shown.contains(", about ")) == 3
  tab.click("Previous move")
  expect pips_shown(tab) == ["66 pips", "Pips not known", "Pips not known", "Pips not known"]
  expect pips_spoken(tab, :east) == "East's pips aren't known, since the passes can't all be true"
}

test "the pips are shown and spoken in Spanish too" with test_tabs {
  tab = open_tab("/")
  tab.click("Español")
  expect pips_shown(tab)
    == ["30 tantos", "60 tantos", "17–59, unos 38 tantos", "17–59, unos 38 tantos"]
  expect pips_spoken(tab, :east) == "Chucho tiene 60 tantos"
  expect pips_spoken(tab, :west) == "Omara tiene de 17 a 59 tantos, con un promedio de 38"
}
