// The page has to show the moment that it's rewound to, and no claim says what a view draws.
import test_tabs { BrowserTab, css }
import ./rules/chart { Chart }
import ./rules/games { east_is_cornered, nines_record }
import ./rules/samples
import ./steps { inspect, open_record }

with test_tabs

// Between them, these have counting, a false pass, passes that can't all be true, and both endings.
type Hand = blocked | false_pass | shortfall

fn Hand.record(self) -> Record {
  match self {
    :blocked => samples.blocked
    :false_pass => samples.false_pass
    :shortfall => nines_record("{east_is_cornered} 43 32 92 24")
  }
}

// Finds a hidden tile that would give it away if one chart were drawn in place of the other.
fn telltale(chart: Chart, other: Chart) -> Tile {
  hidden = chart.position.hidden
  differs = hidden.first_where(tile => chart.holders(tile) != other.holders(tile))
  differs else hidden.first_where(tile => not other.position.hidden.has(tile)) else hidden[0]
}

// The list of moves, the flags, the disputes and the mark on South's choice do look ahead.
const parts_without_hindsight: List<Text> = [
  ".board",
  ".board .to-move",
  ".board .backs i",
  ".board .hand .domino",
  ".board .laid",
  ".knowledge",
  ".knowledge .crossed",
  ".knowledge .changed",
  ".knowledge .cell[data-holder]",
  ".story :is(h2, p, .settled)",
  ".choices td:not(:first-child)",
]

test "a rewound hand shows what it would if the later moves had never been entered" {
  set_time_limit(240s)
  whole = each(Hand.blocked, :false_pass, :shortfall).record()
  (rewound, cut) = (open_record(whole), open_record(whole, browser: "other"))
  for at in reverse 0..whole.moves.size {
    rewound.type("Move", "{at}")
    cut.type("Move", "{at + 1}")
    cut.click("Take back the last move")
    for tab in [rewound, cut] {
      inspect(tab, telltale(whole.chart_at(at), whole.chart_at(at + 1)))
    }

    expect rewound.count(css(".case")) == 4
    for part in parts_without_hindsight {
      expect (at, part, rewound.texts(css(part))) == (at, part, cut.texts(css(part)))
    }
  }
}
