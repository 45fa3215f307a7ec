// Whatever the players are called, the page has to fit a phone.
import test_tabs { BrowserTab, css, open_blank_tab }
import ./rules/games {
  nines_record, north_is_doubted, others_are_heavy, saturday, turned_up, two_are_short,
}
import ./rules/link
import ./rules/record { Record }
import ./rules/samples
import ./rules/tile { Tile }
import ./steps { damage, inspect, open_record }

with test_tabs

fn open_on_phone(record: Record, name: Str, is_spanish: Bool) -> BrowserTab {
  tab = open_record(Record { ..record, names: [name, name, name, name] })
  if is_spanish { tab.click("Español") }
  tab.resize(360, 740)
  tab
}

fn go_to(tab: BrowserTab, step: Int) { tab.type(css(".transport input"), "{step}") }

test "four names of twenty Ws don't make a phone's page scroll sideways" {
  set_time_limit(240s)
  var record = nines_record("95 p 53 31")
  record.disputes[Tile(5, 3)] = "first"
  record.disputes[Tile(3, 1)] = "second"
  tab = open_on_phone(record, "W".repeat(20), each(false, true))
  for step in 0..=4 {
    go_to(tab, step)
    expect (step, tab.overflows_horizontally(css("html"))) == (step, false)
  }
}

// Nothing spills out of these, and no table has columns that have to be scrolled to.
const boxes: List<Text> = ["html", ".board", ".panel", ".key", ".panel :has(> table)"]

fn expect_fit(tab: BrowserTab, parts: [Text]) {
  for part in parts {
    if tab.count(css(part)) == 0 { continue }
    expect (part, tab.overflows_horizontally(css(part))) == (part, false)
  }
}

// The form takes any twenty letters, and a few are ten times as wide as a W. A test can't count on
// having their fonts.
const widest_name = "W".repeat(200)

test "whatever the page says about a player, the widest name stays inside its box" {
  set_time_limit(240s)

  // These steps have the deal, counting, a dispute, South's choices, every flag, the prompt for a
  // move, and going out.
  (record, steps) = each(
    (samples.blocked, [0, 24, 26]),
    (samples.false_pass, [8, 28, 44]),
    (north_is_doubted(), [1, 11, 14]),
    (nines_record("95 53 32 21 94 44 45 55 p"), [6, 8, 9]),
  )
  (name, is_spanish) = each(("W".repeat(20), false), (widest_name, true))
  tab = open_on_phone(record, name, is_spanish)
  for step in steps {
    go_to(tab, step)
    expect_fit(tab, boxes)
    if step > 0 {
      ends = tab.bounding_box(css(".ends"))
      souths =
        tab.bounding_boxes(css(".player[data-holder=south] :is(.nameplate, .pip-count, .lacks)"))
      expect not souths.any(box => box.overlaps(ends))
    }

    inspect(tab, Tile(0, 0))
    expect_fit(tab, ["html", ".inspector"])
    tab.click(css(".inspector header button"))
    tab.click(css("[role=tab]:last-child"))
    expect_fit(tab, boxes)
    tab.click(css("[role=tab]:first-child"))
  }
}

test "the pips stay on the table, and cover neither the line of play nor anything else" {
  set_time_limit(240s)

  // These steps have the deal, the longest line, full hands with many passes, and the widest
  // figures.
  (record, steps) = each(
    (samples.blocked, [0, 48]),
    (nines_record(two_are_short), [12, 24]),
    (others_are_heavy(), [4, 6]),
  )
  (name, is_spanish) = each(("Caridad", false), (widest_name, true))
  tab = open_on_phone(record, name, is_spanish)
  for step in steps {
    go_to(tab, step)
    expect_fit(tab, ["html", ".board", ".pip-count"])
    board = tab.bounding_box(css(".board"))
    parts = tab.bounding_boxes(
      css(".board :is(.nameplate, .pip-count, .backs, .hand, .lacks, .line, .ends)")
    )
    for at, part in parts {
      expect board.y < part.y and part.y + part.height < board.y + board.height
      expect (step, parts[..at].filter(other => other.overlaps(part))) == (step, [])
    }
  }
}

test "a long title or note stays inside the question about it" {
  set_time_limit(120s)
  var record = Record { ..samples.blocked, title: "W".repeat(80) }
  record.disputes[Tile(8, 2)] = widest_name
  tab = open_on_phone(record, widest_name, false)
  tab.click(each("Settled", "Delete this hand"))
  expect tab.count(css("dialog")) == 1
  expect_fit(tab, ["html", "dialog"])
}

test "on a phone the chart's tiles are near the table, and the key comes after them" {
  set_time_limit(120s)
  tab = open_on_phone(each(samples.blocked, saturday()), "Caridad", each(false, true))
  for step in [0, 24, 48] {
    go_to(tab, step)
    (board, cells) = (tab.bounding_box(css(".board")), tab.bounding_boxes(css(".cell")))
    expect 0.0 < cells[0].y - (board.y + board.height) < 260.0
    expect tab.bounding_box(css(".key")).y >= cells[54].y + cells[54].height
  }
}

test "on a phone the next move is entered just under the table" {
  set_time_limit(120s)
  tab = open_on_phone(nines_record("95 p"), "Caridad", false)
  board = tab.bounding_box(css(".board"))
  expect 0.0 < tab.bounding_box(css(".next-move")).y - (board.y + board.height) < 20.0
}

test "from another seat, with the real holders marked, the widest name stays inside its box" {
  set_time_limit(240s)

  // The second hand leaves three players ten tiles each, and East is still to be turned up.
  record = each(
    turned_up(saturday(), west: "98"),
    turned_up(nines_record("95 p p p p"), west: "00 10 11 20 21 22 30 31 32 33"),
  )
  (name, is_spanish) = each(("W".repeat(20), false), (widest_name, true))
  tab = open_on_phone(record, name, is_spanish)
  for button in [".viewers [data-holder=west].small", ".reveal input"] { tab.click(css(button)) }
  for step in [0, record.first_step(), record.moves.size] {
    go_to(tab, step)
    expect_fit(tab, boxes + [".viewers", ".cell"])
    inspect(tab, Tile(4, 1))
    expect_fit(tab, ["html", ".inspector"])
    tab.click(css(".inspector header button"))
  }

  (board, west) =
    (tab.bounding_box(css(".board")), tab.bounding_box(css(".player[data-holder=west]")))
  expect west.y > board.y + board.height / 2.0

  tab.click(css(".left[data-holder=west] button:last-child"))
  expect_fit(tab, ["html", "dialog"])
  tab.press("escape")
  tab.click(css(".left[data-holder=west] button:first-child"))
  tab.type(css("#written-tiles"), "41")
  tab.press_in(css("#written-tiles"), "enter")
  expect tab.count(css("dialog [role=alert]")) == 1
  expect_fit(tab, ["html", "dialog"])
}

test "on a phone the tags for asleep and not known aren't cut short" {
  set_time_limit(120s)
  tab = open_on_phone(each(samples.blocked, saturday()), "Ana", each(false, true))
  tab.click(css(".reveal input"))
  expect_fit(tab, [".real-tag span"])
  expect tab.count(css(".real-tag span")) == 31
}

test "on a phone the notice of a damaged hand stays above the chart" {
  set_time_limit(120s)
  tab = open_on_phone(nines_record("95 53 31"), "Caridad", false)
  damage(tab, `"inner":5,"outer":3`, `"inner":4,"outer":3`)
  expect tab.bounding_box(css(".replay > .danger")).y < tab.bounding_box(css(".knowledge")).y
}

fn open_on_touch_screen(width: Int, is_spanish: Bool) -> BrowserTab {
  tab = open_blank_tab()
  tab.add_touch_screen()
  tab.visit("/")
  if is_spanish { tab.click("Español") }
  tab.resize(width, 800)
  tab
}

const slider = ".transport input"

test "on a touch phone, dragging the slider reaches every step" {
  set_time_limit(240s)
  tab = open_on_touch_screen(360, each(false, true))
  box = tab.bounding_box(css(slider))
  var reached = Set<Text>()
  tab.point_at(css(slider), 1.0, box.height / 2.0)
  tab.pointer_down()
  for x in 1..box.width.to_int_clamped(0, 360) {
    tab.point_at(css(slider), F64(x), box.height / 2.0)
    reached.add(tab.value(css(slider)))
  }

  expect reached.size == 49
}

test "on a touch phone, the menu's button shows which hand is open" {
  set_time_limit(120s)
  tab = open_on_touch_screen(360, each(false, true))
  expect tab.texts(css("#hands .title")) == ["El tranque del sábado"]
  expect not tab.overflows_horizontally(css("#hands .title"))
}

// The longest hand has 37 plays, with three passes between each two.
const most_steps = 146.0
const handle_width = 24.0
const finger_width = 44.0
const dozen_letters = 100.0

test "on a touch screen of any width, no control is squeezed or covered" {
  set_time_limit(240s)
  tab = open_on_touch_screen(360, each(false, true))
  tab.visit(
    "{tab.address().cut('#').0}#{link.pack(Record { ..samples.blocked, title: "W".repeat(80) })}"
  )
  inspect(tab, Tile(0, 0))
  for width in 320..=800 by 16 {
    tab.resize(width, 800)
    expect (width, tab.bounding_box(css(slider)).width >= most_steps + handle_width)
      == (width, true)
    expect (width, tab.bounding_box(css("#hands .title")).width >= dozen_letters) == (width, true)
    buttons = tab.bounding_boxes(css(":is(.toolbar, .transport) > button"))
    expect buttons.size == 10 and buttons.all(box => min(box.width, box.height) >= finger_width)

    expect_fit(tab, ["html", ".toolbar", ".transport"])
    for bar in [".toolbar > button", ".transport > *"] {
      parts = tab.bounding_boxes(css(bar))
      for at, part in parts {
        expect (width, parts[..at].filter(other => other.overlaps(part))) == (width, [])
      }
    }

    // The bar at the bottom covers neither a picked tile's odds nor the end of the page.
    (transport, page, main) = (
      tab.bounding_box(css(".transport")),
      tab.bounding_box(css(".page")),
      tab.bounding_box(css("main")),
    )
    expect page.y + page.height - (main.y + main.height) > transport.height
    expect width >= 672 or not tab.bounding_box(css(".inspector")).overlaps(transport)
  }
}
