import json
import ./games { nines_record, saturday }
import ./notebook { Notebook }
import ./record { Record }
import ./tile { Tile }

// Three hands of a member's own, with words that could be taken for the JSON around them.
fn own_hands() -> Notebook {
  var book = Notebook()
  for (id, moves) in [("a", "95"), ("b", "95 p 53"), ("c", "95 52")] {
    words = id + `"]]},"x":{"title":"\`
    hand = Record {
      ..nines_record(moves),
      title: words,
      disputes: Map.of([Tile(9, 5)], tile => (tile, words)),
    }

    expect book.put(id, hand, none)
  }

  for sample in ["blocked", "false-pass"] { book.delete(sample) }

  book
}

// Where a hand lies in the saved text, with its id.
fn span_of(text: Str, id: Str) -> (Int, Int) {
  hand = json.parse(text).at("hands").at(id).as_written().size
  start = text.cut_text(`"` + id + `":{"title"`).0.size
  (start, start + `"":`.size + id.size + hand)
}

fn expect_others_are_kept(book: Notebook, id: Str, damaged: Str) {
  kept = read(damaged).hands.values()
  for other, hand in book.hands {
    expect (damaged, other == id or kept.has(hand)) == (damaged, true)
  }
}

test "whichever letter of a hand is lost, changed or added, the other hands are read" {
  set_time_limit(120s)
  (book, id) = (own_hands(), each("a", "b", "c"))
  text = json.encode(book)
  (start, end) = span_of(text, id)
  for at in start..end {
    for junk in ["", "1", "b", `"`, `\`, "}", `{`, "]", ","] {
      for cut in 0..=1 {
        expect_others_are_kept(book, id, text[..at] + junk + text[at + cut..])
      }
    }
  }
}

test "whatever takes the place of a stretch of a hand, the other hands are read" (
  one: u16,
  other: u16,
  junk: Text,
) {
  (book, id) = (own_hands(), each("a", "b", "c"))
  text = json.encode(book)
  (start, end) = span_of(text, id)
  cuts = [one, other].map(at => start + Int(at) % (end - start + 1)).sorted()
  expect_others_are_kept(book, id, text[..cuts[0]] + junk + text[cuts[1]..])
}

test "a hand with one wrong letter opens with all its moves and notes, or its text is kept" {
  set_time_limit(120s)
  book = own_hands()
  text = json.encode(book)
  (start, end) = span_of(text, "b")
  junk = each("7", "z", `"`, "}")
  for at in start..end {
    damaged = text[..at] + junk + text[at + 1..]
    found = read(damaged)
    match found.unread[..] {
      [] => expect found.hands.values().map(it => (it.moves.size, it.disputes.size))
        == [(1, 1), (3, 1), (2, 1)]
      [:hand(kept)] => expect kept == damaged[start + `"b":`.size..end]
      else => expect found.unread == [:notebook(damaged)]
    }

    expect read(json.encode(found)) == found
  }
}

test "a notebook that's cut short has the samples, and the hands before the cut" {
  book = own_hands()
  text = json.encode(book)
  cut = text[..span_of(text, "c").1 - 1]
  found = read(cut)
  expect found.hands.keys() == ["blocked", "false-pass", "a", "b"]
  expect found.hands["b"] == book.hands["b"] and found.unread == [:notebook(cut)]
}

test "the samples stand in when no hand can be read, and each hand's text is kept" {
  found = read(`{"hands":{"a":null,"b":{"title":1,"title":2},"c":"x"},"last_opened":"a"}`)
  expect found.hands == Notebook().hands
  expect found.unread == [:hand("null"), :hand(`{"title":1,"title":2}`), :hand(`"x"`)]
}

test "a hand opens as it used to if it has a field too many, or lacks one that has a default" {
  (sound, changed) = each(
    (`"opener":`, `"score":3,"opener":`),
    (`,"disputes":[]`, ""),
    (`"last_opened":"blocked"`, `"last_opened":7`),
  )
  found = read(json.encode(Notebook()).replace(sound, changed))
  expect found.hands == Notebook().hands and found.unread.is_empty()
}

test "text that was set aside outlasts any later damage" {
  text = json.encode(read("nonsense"))
  (sound, damaged) = each(
    (`"high":1,`, `"high":11,`),
    (`"hands":`, `"hands"`),
    (`"unread":`, `"unred":`),
    (`"notebook":`, `"book":`),
  )
  expect text.contains(sound)
  expect read(text.replace(sound, damaged)).unread.count(it => it.text().contains("nonsense")) == 1
}

test "a notebook from before there was any text to set aside still opens" {
  found = read(
    `{"hands":{"mine":{"title":"Jueves","names":["South","East","North","West"],"dealt":[{"hi`
      + `gh":9,"low":0},{"high":9,"low":1},{"high":9,"low":2},{"high":9,"low":3},{"high":9,"low":`
      + `4},{"high":9,"low":5},{"high":9,"low":6},{"high":9,"low":7},{"high":9,"low":8},{"high":9`
      + `,"low":9}],"opener":"south","moves":[{"play":{"inner":9,"outer":5}},"pass",{"play":{"inn`
      + `er":5,"outer":3}}],"disputes":[[{"high":5,"low":3},"¿Por qué?"]]}},"last_opened":"mine"}`
  )
  hand = Record {
    ..nines_record("95 p 53"),
    title: "Jueves",
    disputes: Map.of([Tile(5, 3)], tile => (tile, "¿Por qué?")),
  }

  expect found.hands.values() == [hand] and found.last_opened == "mine" and found.unread.is_empty()
}

test "a hand with one wrong letter in its turned-up tiles opens with all of them, or is kept" {
  set_time_limit(120s)
  text = json.encode(Notebook.of(Map.of(["a"], id => (id, saturday())), "a", []))
  expect read(text).hands["a"] == saturday()

  junk = each("7", "z", `"`, "}")
  for at in text.cut_text(`"turned_up"`).0.size..text.cut_text(`"disputes"`).0.size {
    found = read(text[..at] + junk + text[at + 1..])
    expect not found.unread.is_empty()
      or found.hands["a"].turned_up.values().map(it => it.size) == [4, 2, 1]
  }
}

test "a hand with turned-up tiles is picked out of a notebook that's cut short" {
  text = json.encode(Notebook.of(Map.of(["a"], id => (id, saturday())), "a", []))
  expect read(text[..text.size - 1]).hands["a"] == saturday()
}

test "a hand from before tiles could be turned up opens, even with a field too many" {
  text = json.encode(Notebook())
  expect text.contains(`"turned_up":[],`)
  expect read(text.replace(`"turned_up":[],`, each("", `"score":3,`))) == Notebook()
}

test "a notebook from before there were receipts opens with all its hands" {
  book = own_hands()
  (older, receipts) = json.encode(book).cut_text(`,"receipts":`)
  expect receipts is not none
  opened = read(older + "}")
  expect opened.hands == book.hands and opened.unread.is_empty()
}
