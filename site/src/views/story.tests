import test_tabs { css, open_tab }
import ../rules/games { east_is_cornered, saturday, turned_up, two_are_short }
import ../rules/samples
import ../steps { choose_hand, open_nines, open_record }

with test_tabs

test "picking a move on the sheet tells what it revealed" {
  tab = open_tab("/")
  expect tab.texts(css(".entry"))[..7] == ["9-9", "9-1", "1-1", "1-7", "9-4", "pass", "7-7"]
  tab.click("Move 6: Chucho passes on 4 and 7")
  expect tab.texts(css(".story p")) == ["That crosses Chucho off 14 hidden tiles."]
  expect tab.count(css(".cell.changed")) == 14 and tab.count(css(".to-come")) == 42

  tab.click("Next move")
  expect tab.texts(css(".story h2")) == ["Move 7: Ibrahim plays 7-7"]
  expect tab.texts(css(".story p")) == ["Until now, the chart allowed Ibrahim, Omara, or Asleep."]
}

test "a play that contradicts a pass is flagged with it, and each leads to the other" {
  tab = open_tab("/")
  choose_hand(tab, "El pase de Lázaro")
  expect tab.texts(css(".entry.flagged")) == ["pass", "8-8", "7-8"]

  tab.click("Move 28: Lázaro plays 8-8, flagged")
  expect tab.has_text(css(".flag"), "contradicts move 8, where Lázaro passes on 7 and 8")
  expect tab.is_visible("7-7: Eliades, Celia, Lázaro, or Asleep")

  // Those are the 7-0, 7-2, 7-3, 7-7, 8-0, 8-4, 8-5, 8-6 and 8-7.
  expect tab.is_visible("9 tiles get a possible holder back.")

  tab.click("Go to move 8")
  expect tab.has_text(css(".flag"), "contradicted at move 28, where Lázaro plays 8-8")
  expect tab.is_visible("7-7: Eliades, Celia, or Asleep")
}

test "the story says when a hand can be counted" {
  // Chucho has only 0, 2, 3, 6 and 8, which make fifteen tiles. Caridad was dealt four of those,
  // and this is the third that someone else has played.
  tab = open_tab("/")
  tab.click("Move 24: Omara plays 0-2")
  expect tab.has_text(css(".story"), "Chucho holds 8 tiles, and the passes leave only 8")
  expect tab.is_visible("Now certain, Chucho:") and tab.count(css(".settled .domino")) == 8

  tab.click("Move 26: Chucho plays 8-8")
  expect tab.texts(css(".story p")) == ["It was already certain that Chucho had it."]

  tab.click("Last move")
  expect tab.is_visible("Four passes in a row: the hand is blocked.")
}

test "South's own false pass is flagged with what could have been played" {
  tab = open_nines("95 53 32 21 94 44 45 55 p")
  expect tab.texts(css(".flag")) == ["South could have played 9-1."]
}

test "passes that can't all be true are flagged, and the odds are withdrawn" {
  tab = open_nines(east_is_cornered.replace("94", "93"))
  expect tab.has_text(css(".flag"), "East must hold 10 tiles, but the passes leave 6")
  tab.click("Number by number")
  expect tab.is_visible("No deal fits these passes, so there are no odds to give.")

  tab.click("Previous move")
  expect tab.count(css(".flag")) == 0
}

test "a play of a tile that was counted into another hand is flagged with that hand's passes" {
  tab = open_nines("{east_is_cornered} 43 32 92")
  expect tab.texts(css(".entry.doubted")) == ["pass", "pass", "pass", "pass", "3-2"]
  expect tab.texts(css(".flag button")) == [2, 6, 10, 14].map(move => "Go to move {move}")
}

test "two players who are each short of tiles are both doubted, and the third isn't" {
  tab = open_nines(two_are_short)
  for (seat, doubted) in [("south", 0), ("east", 6), ("north", 0), ("west", 6)] {
    expect tab.count(css(".entry.doubted[data-holder={seat}]")) == doubted
  }

  expect tab.count(css(".flag")) == 2
  expect tab.has_text(css(".story"), "East must hold 10 tiles, but the passes leave 3 ")
  expect tab.has_text(css(".story"), "West must hold 10 tiles, but the passes leave 6 ")
  expect tab.texts(css(".flag button"))
    == [2, 6, 10, 14, 18, 22, 4, 8, 12, 16, 20, 24].map(move => "Go to move {move}")
}

test "South's false pass lists the tiles that were in hand at the time" {
  tab = open_nines("95 53 32 21 94 44 45 55 p p p 51 19")
  tab.type("Move", "9")
  expect tab.is_visible("South could have played 9-1.")
}

test "a play that contradicts two passes is flagged with both, wherever the hand is rewound to" {
  tab = open_nines("95 p 55 p 93 p 51 p 19 35")
  expect tab.texts(css(".flag button")) == ["Go to move 2", "Go to move 6"]
  for step in 0..=10 {
    tab.type("Move", "{step}")
    expect tab.count(css(".entry.flagged")) == 3
    expect tab.texts(css(".entry.flagged[data-holder=east]")) == ["pass", "pass", "3-5"]
    expect tab.is_visible("Go to move 10") == (step is 2 | 6)
  }
}

test "a shortfall still leads to its passes when it's about to be cleared up" {
  tab = open_nines("{east_is_cornered} 43 32 92 24")
  expect tab.texts(css(".flag button")) == ["Go to move 14"]

  tab.click("Previous move")
  expect tab.texts(css(".flag button")) == [2, 6, 10, 14].map(move => "Go to move {move}")
}

test "no tile is called certain while the passes can't all be true" {
  // All three have passed on the 6-0, but East must hold seven tiles that East passed on.
  tab = open_nines(two_are_short)
  tab.type("Move", "23")
  expect tab.has_text(css(".flag"), "East must hold 10 tiles, but the passes leave 3 ")
  expect tab.count(css(".settled")) == 0
  expect tab.count(css(".cell[data-holder=asleep]")) == 0
}

test "going out rings the tiles that it crosses the player off" {
  // Eighteen tiles are still hidden, and the 1-0 that Lázaro lays is ringed too.
  tab = open_record(samples.false_pass)
  tab.type("Move", "43")
  expect tab.count(css(".cell .crossed[data-holder=west]")) == 0
  tab.click("Next move")
  expect tab.count(css(".cell .crossed[data-holder=west]")) == 18
  expect tab.count(css(".cell.changed")) == 19
}

test "turned-up tiles flag the passes that they prove false, and the chart still believes those" {
  expect open_record(saturday()).count(css(".entry.flagged")) == 0

  tab = open_record(turned_up(saturday(), west: "98"))
  expect tab.count(css(".entry.flagged")) == 2
  for move in ["28: Omara passes on 0 and 8", "48: Omara passes on 7 and 9"] {
    tab.click("Move {move}, flagged")
    expect tab.texts(css(".flag")) == ["Omara could have played 9-8."]
    expect tab.is_visible("9-8: Asleep")
  }
}

test "the false pass of a player who went out names what could have been played" {
  tab = open_record(samples.false_pass)
  tab.type("Move", "8")
  expect tab.count(css(".flag")) == 3
  expect tab.texts(css(".flag"))[2] == "Lázaro could have played 8-7 or 8-8."
}
