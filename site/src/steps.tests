// Steps that several page tests take.
import test_tabs { BrowserTab, css, open_tab }

pub fn pick(tab: BrowserTab, tile: Str) { tab.click(css(".picker button[aria-label='{tile}']")) }

// Opens the page, and fills in the form for a new hand in which South has every nine.
pub fn draft_nines() -> BrowserTab {
  tab = open_tab("/")
  tab.click("New hand")
  for low in 0..=9 { pick(tab, "9-{low}") }

  tab
}

pub fn open_nines(moves: Str) -> BrowserTab {
  tab = draft_nines()
  tab.type(css("#written-moves"), moves)
  tab.click("Save")
  tab
}
