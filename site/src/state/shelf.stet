// Keeps the notebook of hands in the browser, and recovers it after a crash. Nothing here asks a
// question, or knows which hand is showing.
import storage
import uuid
import ../rules/notebook { Notebook, Unread }
import ../rules/record { Record }
import ../rules/saved

// Only :unsent outlasts a browser that's killed. Earlier versions saved in :local, so the notebook
// starts from whatever is there.
live earlier_notebook = storage.slot("notebook", Notebook(), from_text: text => saved.read(text))

live notebook = storage.slot(
  "notebook",
  @earlier_notebook.value,
  from_text: text => saved.read(text, spare: @earlier_notebook.value.hands),
  area: :unsent,
)

// After a crash, the page opens on an out-of-date notebook, and the latest is put back over it a
// moment later. Nothing tells the page whether that's still to come, so each notebook is compared
// with the one before. One that has been damaged or cleared from outside is left as it is.
var last_seen = @notebook.value

task keep_new_hands {
  restart on @notebook.value

  earlier = replace(edit @last_seen, @notebook.value)
  if @notebook.value.has_missed(earlier)
      and saved.is_intact(Storage.get(:unsent, "notebook") else "") {
    @notebook.change(it => it.catch_up(earlier))
  }
}

pub live hands = @notebook.value.hands
pub live unread = @notebook.value.unread

// Leads to a hand even after recovery from a crash, which may give that hand another id.
pub type Receipt { key: Text }

// A kept hand's id is the key of the receipt that it came with. A hand that came with none, such as
// a sample, is looked up by its id.
pub fn receipt_for(id: Str) -> Receipt { Receipt { key: id } }

// Gives the first hand's id if the receipt's hand has been deleted.
pub fn id_for(receipt: Receipt) -> Text { @notebook.value.surviving(receipt.key) }

pub fn last_opened() -> Receipt { receipt_for(@notebook.value.last_opened) }

pub fn mark_opened(receipt: Receipt) {
  @notebook.change(it => it.last_opened = it.surviving(receipt.key))
}

fn make_key() -> Text { "{uuid.v4(Random.bytes(16))}" }

pub fn add(added: Record) -> Receipt {
  key = make_key()
  if not @notebook.change(it => it.put(key, added, none)) { panic("a new id is in use") }
  Receipt { key }
}

// Unlike `add`, this leads to a kept hand if that's the same as the one that was sent.
pub fn receive(sent: Record) -> Receipt {
  key = make_key()
  @notebook.change(it => it.receive(key, sent))
  Receipt { key }
}

// Returns false, and saves nothing, if the kept hand is no longer the one that was shown.
pub fn update(id: Str, shown: Record, changed: Record) -> Bool {
  @notebook.change(it => it.put(id, changed, shown))
}

pub fn delete(id: Str) { @notebook.change(it => it.delete(id)) }

pub fn discard(offered: [Unread]) { @notebook.change(it => it.discard(offered)) }
