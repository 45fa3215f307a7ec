import test_tabs { css, open_tab }
import ../steps { open_nines }

test "a picked tile is followed through the hand, with its odds and reasons" with test_tabs {
  tab = open_tab("/")
  tab.type("Move", "0")
  tab.click(css("[aria-label^='8-8:']"))
  expect tab.texts(css(".reason")) == ["22%", "22%", "22%", "33%"]

  // Chucho has 9 of the 28 tiles left to him, and the others split the rest 9 to 9 to 15.
  tab.type("Move", "6")
  expect tab.texts(css(".reason")) == ["32%", "19%", "19%", "31%"]

  tab.type("Move", "24")
  counted = "It takes this tile to make up the 8 held by Chucho"
  expect tab.texts(css(".reason")) == ["100%", counted, counted, counted]

  tab.type("Move", "26")
  expect tab.is_visible("Chucho played it at move 26.")

  tab.click(css("[aria-label^='5-2:']"))
  tab.click(css(".reason button"))
  expect tab.texts(css(".story h2")) == ["Move 10: Chucho passes on 5 and 7"]

  expect not tab.is_visible("Reading the chart")
  tab.click("Close")
  expect tab.is_visible("Reading the chart")
}

test "a picked tile has a cross from the pass until a play contradicts it" with test_tabs {
  tab = open_nines("95 p 53 31 94 15")
  tab.click(css("[aria-label^='5-2:']"))
  reason = "Move 2: East passes on 5 and 9"
  for (step, crossed, why) in [(1, "", ""), (2, "E", reason), (5, "E", reason), (6, "", "")] {
    tab.type("Move", "{step}")
    expect tab.texts(css(".case .crossed")).join(" ") == crossed
    expect tab.texts(css(".reason button")).join(" ") == why
  }
}

test "a picked tile of South's is in hand until it's played" with test_tabs {
  tab = open_nines("95")
  tab.click(css("[aria-label^='9-5:']"))
  expect tab.texts(css(".inspector p")) == ["South played it at move 1."]

  tab.click("Previous move")
  expect tab.texts(css(".inspector p")) == ["It's in South's own hand."]
}
