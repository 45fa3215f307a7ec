// The hands that are kept in this browser.
import json { Json }
import ./record { Record }
import ./samples

// Saved text that couldn't be read: one hand's, or a whole notebook's.
pub type Unread = hand(Text) | notebook(Text)

pub fn Unread.text(self) -> Text {
  match self {
    :hand(text) | :notebook(text) => text
  }
}

pub type Notebook {
  pub readonly hands: Map<Text, Record>,
  pub last_opened: Text,
  pub readonly unread: List<Unread> = [],
  // Each time that a hand is entered or a link is followed, it gets a new id as its receipt. This
  // gives the hand that each receipt led to, and outlasts that hand. So a notebook that lacks a
  // receipt can be told from one in which its hand was deleted.
  pub readonly receipts: Map<Text, Text> = Map(),
}
  // There's always a hand to show.
  claim @hands.size > 0
  // Whatever else is saved, text that couldn't be read stays until it's discarded.
  claim every method except [discard] { @unread == old @unread }

pub Notebook is Json

pub fn Notebook.new() -> Notebook {
  var hands = Map<Text, Record>()
  hands["blocked"] = samples.blocked
  hands["false-pass"] = samples.false_pass
  Notebook { hands, last_opened: "blocked" }
}

// The samples stand in if there are no hands.
pub fn Notebook.of(
  take hands: Map<Text, Record>,
  last_opened: Str,
  take unread: List<Unread>,
  take receipts: Map<Text, Text> = Map(),
) -> Notebook {
  Notebook {
    hands: if hands.is_empty() { Notebook().hands } else { hands },
    last_opened,
    unread,
    receipts,
  }
}

// Gives the id of the hand that this id or receipt names, or the first hand's if it has been
// deleted.
pub fn Notebook.surviving(self, name: Str) -> Text {
  id: Text = @receipts.get(name) else name
  if @hands.has(id) { id } else { @hands.keys()[0] }
}

// Puts a hand in place of the one that it was made from, which is none for a new hand. Returns
// false if that's no longer what the notebook has, as when another tab has changed it.
pub fn Notebook.put(edit self, id: Str, take record: Record, made_from: read Record?) -> Bool {
  claim result == ((old @hands).get(id) == made_from)
  claim if result { @hands.get(id) == record } else { identical(self, old self) }
  claim every other, hand in old @hands { other == id or @hands.get(other) == hand }
  claim if result and made_from is none { @receipts.get(id) == id }

  if @hands.get(id) != made_from { return false }
  if made_from is none { @receipts[id] = id }
  @hands[id] = record
  true
}

fn Notebook.has_seen(self, receipt: Str) -> Bool { @receipts.has(receipt) or @hands.has(receipt) }

// A hand that's already in the notebook isn't added again.
pub fn Notebook.receive(edit self, receipt: Str, sent: Record) {
  require not @hands.has(receipt)
  claim @receipts.get(receipt) is some(id) and @hands.get(id) == sent
  claim every other: Text {
    other == receipt
      or (@hands.get(other) == (old @hands).get(other)
        and @receipts.get(other) == (old @receipts).get(other))
  }

  claim if @hands.has(receipt) {
    @hands.get(receipt) == sent and every _, hand in old @hands { hand != sent }
  }

  id: Text = @hands.keys().first_where(it => @hands[it] == sent) else receipt
  if id == receipt { @hands[id] = sent }
  @receipts[receipt] = id
}

pub fn Notebook.has_missed(self, earlier: Notebook) -> Bool {
  earlier.receipts.any((receipt, _) => not @has_seen(receipt))
}

// After a crash, this notebook has been put back over `earlier`, which may have taken in hands
// meanwhile. This takes them in again.
pub fn Notebook.catch_up(edit self, earlier: Notebook) {
  // No hand that was saved before the crash is lost or changed.
  claim every id, hand in old @hands { @hands.get(id) == hand }

  // Nor is one that was taken in after it.
  claim every receipt, id in earlier.receipts {
    if not (old self).has_seen(receipt) and earlier.hands.get(id) is some(hand) {
      @receipts.get(receipt) is some(kept) and @hands.get(kept) == hand
    }
  }

  // Nothing else is added, and no hand is added if it's there already.
  claim every id, hand in @hands {
    (old @hands).has(id)
      or (earlier.receipts.has(id)
        and not (old self).has_seen(id)
        and every other, its_hand in @hands { other == id or its_hand != hand })
  }

  @last_opened = earlier.last_opened
  for receipt, id in earlier.receipts {
    invariant every it: Text {
      @has_seen(it) == (old self).has_seen(it)
        or (earlier.receipts.has(it) and not _rest.has(it) and @has_seen(it))
    }

    invariant every done, its_id in earlier.receipts {
      if not _rest.has(done)
          and not (old self).has_seen(done)
          and earlier.hands.get(its_id) is some(hand) {
        @receipts.get(done) is some(kept) and @hands.get(kept) == hand
      }
    }

    invariant every added, hand in @hands {
      (old @hands).has(added)
        or (earlier.receipts.has(added)
          and not (old self).has_seen(added)
          and every other, its_hand in @hands { other == added or its_hand != hand })
    }

    if @has_seen(receipt) { continue }
    hand = earlier.hands.get(id) else continue
    @receive(receipt, hand)
    if id == earlier.last_opened { @last_opened = @receipts[receipt] }
  }
}

// Deleting the last hand brings the samples back.
pub fn Notebook.delete(edit self, id: Str) {
  claim every other, hand in old @hands { other == id or @hands.get(other) == hand }

  var kept = copy @hands
  kept.retain((other, _) => other != id)
  @hands = if kept.is_empty() { Notebook().hands } else { kept }
}

// Text that has been set aside since these were offered, as by another tab, stays.
pub fn Notebook.discard(edit self, offered: [Unread]) {
  claim identical(@hands, old @hands)
  claim every text: Unread {
    @unread.has(text) == (old @unread.has(text) and not offered.has(text))
  }

  @unread.retain(text => not offered.has(text))
}
