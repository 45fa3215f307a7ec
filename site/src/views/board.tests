import test_tabs { css, open_tab }
import ../steps { open_nines }

test "the table shows the line, the hands and what each seat has passed on" with test_tabs {
  tab = open_tab("/")
  tab.type("Move", "0")
  expect tab.is_visible("Caridad opens") and tab.count(css(".hand .domino")) == 10

  // Caridad lays the double five, and Chucho passes.
  tab.type("Move", "9")
  expect tab.count(css(".laid:has(.latest) .pip")) == 10
  tab.type("Move", "10")
  expect tab.count(css(".laid")) == 8 and tab.count(css(".hand .domino")) == 7
  expect tab.count(css(".latest")) == 0
  expect tab.count(css("[data-holder=east] .backs i")) == 9
  expect tab.count(css("[data-holder=west] .backs i")) == 8
  expect tab.texts(css("[data-holder=east] .lacks")) == ["Passed on 4 5 7"]
    and tab.count(css(".lacks")) == 1
  expect tab.texts(css(".to-move b")) == ["Ibrahim"]
  expect tab.is_visible("Open: 5 and 7")
}

test "a tile is drawn with its matching half toward the line" with test_tabs {
  tab = open_tab("/")
  tab.click("Move 5: Caridad plays 9-4")
  expect tab.attribute(css(".laid:has(.latest)"), "transform") == "translate(-1.5 0) rotate(180)"
  expect tab.count(css(".laid:has(.latest) .pip[cx^='-']")) == 9
}

test "a number is shown as passed on from the pass until a play contradicts it" with test_tabs {
  tab = open_nines("95 p 53 31 94 15")
  for (step, shown) in [(1, ""), (2, "Passed on 5 9"), (5, "Passed on 5 9"), (6, "")] {
    tab.type("Move", "{step}")
    expect tab.texts(css(".lacks")).join(", ") == shown
  }
}
