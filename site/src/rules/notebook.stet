// The hands that are kept in this browser.
import json { Json }
import ./record { Record }
import ./samples

pub type Notebook { pub readonly hands: Map<Text, Record>, pub last_opened: Text }
  // There's always a hand to show.
  claim @hands.size > 0

pub Notebook is Json

pub fn Notebook.new() -> Notebook {
  var hands = Map<Text, Record>()
  hands["blocked"] = samples.blocked
  hands["false-pass"] = samples.false_pass
  Notebook { hands, last_opened: "blocked" }
}

// Gives this id, or the first hand's if it has been deleted.
pub fn Notebook.surviving(self, id: Str) -> Text {
  if @hands.has(id) { id } else { @hands.keys()[0] }
}

// Adds a hand, or replaces one with its correction, which inherits its disputes.
pub fn Notebook.put(edit self, id: Str, take record: Record) {
  if @hands.get(id) is some(earlier) { record.adopt_disputes(earlier.disputes) }
  @hands[id] = record
}

pub fn Notebook.change(edit self, id: Str, make_change: fn(edit Record)) {
  if edit @hands.get(id) is some(record) { make_change(edit record) }
}

// Deleting the last hand brings the samples back.
pub fn Notebook.delete(edit self, id: Str) {
  var kept = copy @hands
  kept.retain((other, _) => other != id)
  @hands = if kept.is_empty() { Notebook().hands } else { kept }
}
