// The hands that are kept in this browser.
import json { Json }
import ./record { Record }
import ./samples

// Saved text that couldn't be read: one hand's, or a whole notebook's.
pub type Unread = hand(Text) | notebook(Text)

pub fn Unread.text(self) -> Text {
  match self {
    :hand(text) | :notebook(text) => text
  }
}

pub type Notebook {
  pub readonly hands: Map<Text, Record>,
  pub last_opened: Text,
  pub readonly unread: List<Unread> = [],
}
  // There's always a hand to show.
  claim @hands.size > 0
  // Whatever else is saved, text that couldn't be read stays until it's discarded.
  claim every method except [discard] { @unread == old @unread }

pub Notebook is Json

pub fn Notebook.new() -> Notebook {
  var hands = Map<Text, Record>()
  hands["blocked"] = samples.blocked
  hands["false-pass"] = samples.false_pass
  Notebook { hands, last_opened: "blocked" }
}

// The samples stand in if there are no hands.
pub fn Notebook.of(
  take hands: Map<Text, Record>,
  last_opened: Str,
  take unread: List<Unread>,
) -> Notebook {
  Notebook { hands: if hands.is_empty() { Notebook().hands } else { hands }, last_opened, unread }
}

// Gives this id, or the first hand's if it has been deleted.
pub fn Notebook.surviving(self, id: Str) -> Text {
  if @hands.has(id) { id } else { @hands.keys()[0] }
}

// Puts a hand in place of the one that it was made from, which is none for a new hand. Returns
// false if that's no longer what the notebook has, as when another tab has changed it.
pub fn Notebook.put(edit self, id: Str, take record: Record, made_from: read Record?) -> Bool {
  claim result == ((old @hands).get(id) == made_from)
  claim if result { @hands.get(id) == record } else { identical(self, old self) }
  claim every other, hand in old @hands { other == id or @hands.get(other) == hand }

  if @hands.get(id) != made_from { return false }
  @hands[id] = record
  true
}

// Deleting the last hand brings the samples back.
pub fn Notebook.delete(edit self, id: Str) {
  claim every other, hand in old @hands { other == id or @hands.get(other) == hand }

  var kept = copy @hands
  kept.retain((other, _) => other != id)
  @hands = if kept.is_empty() { Notebook().hands } else { kept }
}

// Text that has been set aside since these were offered, as by another tab, stays.
pub fn Notebook.discard(edit self, offered: [Unread]) {
  claim identical(@hands, old @hands)
  claim every text: Unread {
    @unread.has(text) == (old @unread.has(text) and not offered.has(text))
  }

  @unread.retain(text => not offered.has(text))
}
