import json
import ./games { nines_record }
import ./notebook { Notebook }
import ./record { Record }
import ./tile { Tile }

// This is how the page reads its notebook.
fn read(text: Str) -> Notebook { json.try_decode<Notebook>(text) else Notebook() }

// Three hands of a member's own, with words that could be taken for the JSON around them.
fn own_hands() -> Notebook {
  var book = Notebook()
  for (id, moves) in [("a", "95"), ("b", "95 p 53"), ("c", "95 52")] {
    words = id + `"]]},"x":{"title":"\`
    hand = Record {
      ..nines_record(moves),
      title: words,
      disputes: Map.of([Tile(9, 5)], tile => (tile, words)),
    }

    expect book.put(id, hand, none)
  }

  for sample in ["blocked", "false-pass"] { book.delete(sample) }

  book
}

// Where a hand lies in the saved text, with its id.
fn span_of(text: Str, id: Str) -> (Int, Int) {
  hand = json.parse(text).at("hands").at(id).as_written().size
  start = text.cut_text(`"` + id + `":{"title"`).0.size
  (start, start + `"":`.size + id.size + hand)
}

fn expect_others_are_kept(book: Notebook, id: Str, damaged: Str) {
  kept = read(damaged).hands.values()
  for other, hand in book.hands {
    expect (damaged, other == id or kept.has(hand)) == (damaged, true)
  }
}

test "whichever letter of a hand is lost, changed or added, the other hands are read" {
  set_time_limit(120s)
  (book, id) = (own_hands(), each("a", "b", "c"))
  text = json.encode(book)
  (start, end) = span_of(text, id)
  for at in start..end {
    for junk in ["", "1", "b", `"`, `\`, "}", `{`, "]", ","] {
      for cut in 0..=1 {
        expect_others_are_kept(book, id, text[..at] + junk + text[at + cut..])
      }
    }
  }
}

test "whatever takes the place of a stretch of a hand, the other hands are read" (
  one: u16,
  other: u16,
  junk: Text,
) {
  (book, id) = (own_hands(), each("a", "b", "c"))
  text = json.encode(book)
  (start, end) = span_of(text, id)
  cuts = [one, other].map(at => start + Int(at) % (end - start + 1)).sorted()
  expect_others_are_kept(book, id, text[..cuts[0]] + junk + text[cuts[1]..])
}
