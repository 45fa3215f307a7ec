// Reads the notebook back from its saved text, which may have been damaged from outside the page.
import json { Json, RawJson }
import ./notebook { Notebook, Unread }
import ./record { Record }

// A saved Notebook, with its hands told apart but not yet read.
data Sections is Json {
  hands: Map<Text, RawJson>,
  last_opened: json.Tree = :null,
  unread: List<Unread> = [],
  receipts: Map<Text, Text> = Map(),
}

pub fn read(text: Str, spare: Map<Text, Record> = Map()) -> Notebook {
  json.decode_saved<Notebook>(text) catch _ { salvage(text, spare) }
}

pub fn is_intact(text: Str) -> Bool {
  _ = json.decode_saved<Notebook>(text) catch _ { return false }
  true
}

// If the hands can't be told apart, the whole text is set aside. The notebook then has the `spare`
// hands or the samples, and any hand that's still in one piece.
fn salvage(text: Str, spare: Map<Text, Record>) -> Notebook {
  if split(text) is some(sections) { return read_each(sections) }

  var hands = if spare.is_empty() { Notebook().hands } else { copy spare }
  for id, hand in search(text) { hands[id] = hand }

  Notebook.of(hands, "", [:notebook(text)])
}

fn split(text: Str) -> Sections? {
  sections = json.decode_saved<Sections>(text) catch _ { return none }
  if sections.hands.is_empty() { none } else { sections }
}

fn read_each(sections: Sections) -> Notebook {
  // Each hand opens or has its text kept, whatever state the others are in.
  claim every id, text in sections.hands {
    match read_hand(text.text()) {
      some(hand) => result.hands.get(id) == hand
      none => result.unread.has(:hand(text.text()))
    }
  }

  claim every earlier in sections.unread { result.unread.has(earlier) }

  var hands = Map<Text, Record>(), unread = copy sections.unread
  for id, text in sections.hands {
    invariant every earlier in sections.unread { unread.has(earlier) }
    invariant every done, its_text in sections.hands {
      _rest.has(done) or match read_hand(its_text.text()) {
        some(hand) => hands.get(done) == hand
        none => unread.has(:hand(its_text.text()))
      }
    }

    match read_hand(text.text()) {
      some(hand) => hands[id] = hand
      none => unread.push(:hand(text.text()))
    }
  }

  Notebook.of(hands, sections.last_opened.as_text() else "", unread, sections.receipts)
}

fn read_hand(text: Str) -> Record? {
  // These three have defaults, so a hand in which one's name was damaged would pass for a hand with
  // no moves, notes or turned-up tiles, and the next save would erase them.
  has_all = text.contains(`"moves":`)
    and text.contains(`"disputes":`)
    and (text.contains(`"turned_up":`) or not text.contains(tiles_after_seat))
  json.decode_strict<Record>(text, ignores_unknown_names: has_all) catch _ { none }
}

// Only a player's turned-up tiles are written like this. Older hands have neither them nor their
// name.
const tiles_after_seat = `",[{"high":`

// A title or a note can't be taken for a hand's start, since its quotes are escaped.
const hand_start = `{"title":`
const hand_end = "]}"

// Finds the hands that are still as the page wrote them, in a text that may not be JSON.
fn search(text: Str) -> Map<Text, Record> {
  var found = Map<Text, Record>()
  pieces = text.split_text(hand_start).list()
  for at in 1..pieces.size {
    hand = read_start(pieces[at]) else continue

    // The id is quoted just before its hand, and damage may have made it the same as another's.
    var id: Text = pieces[at - 1].cut_last('"').0.cut_last('"').1 else ""
    while found.has(id) { id.add("+") }
    found[id] = hand
  }

  found
}

// A note may have what looks like the end of a hand in it, so each end is tried.
fn read_start(piece: Str) -> Record? {
  var text: Text = hand_start
  for part in piece.split_text(hand_end) {
    text.add("{part}{hand_end}")
    if read_hand(text) is some(hand) { return hand }
  }

  none
}
