// Says that some of what was saved couldn't be read, and offers its text until it's discarded.
import browser
import ../state/changes
import ../state/shelf
import ../words { say }

pub view UnreadNotice() {
  live hand_count = shelf.unread.count(it => it is :hand(_))

  if shelf.unread.is_empty() { return }
  <section class="alert danger unread">
    <div role="alert">
      if @hand_count > 0 { <p><b>{say(:unreadable_hands(@hand_count))}</b></p> }
      if @hand_count < shelf.unread.size {
        <p><b>{say(:unreadable_notebook)}</b></p>
        <p>{say(:hands_in_one_piece)}</p>
      }
    </div>
    <div class="row">
      <button on.click={give_file()}>{say(:download_unread)}</button>
      <button on.click={changes.discard_unread()}>{say(:discard_unread)}</button>
    </div>
  </section>
}

fn give_file() {
  Files.download(File([shelf.unread.map(it => it.text()).join("\n")], say(:unread_file)))
}
