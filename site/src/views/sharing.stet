// Gives out a link to the open hand, and opens one that someone has followed.
import browser
import router
import widgets/dialog
import widgets/toasts
import ../rules/bookmark
import ../rules/link
import ../state/changes
import ../state/open_hand
import ../state/place
import ../words { say }

task open_link {
  restart on router.fragment()

  packed = router.fragment()
  if packed.is_empty() { return }
  if link.unpack(packed) is some(record) {
    changes.receive(record)
  } else if bookmark.unpack(packed) is some(marked) {
    place.resume(marked)
  } else {
    toasts.show(say(:bad_link), kind: :error, duration: 0s)
  }

  // Otherwise a reload would bring back the hand or the place as it was, over any later changes.
  router.replace("#")
}

action copy_to_clipboard(address: Text) {
  skip if running

  if await Clipboard.write(address) {
    toasts.show(say(:copied), kind: :success)
  } else {
    toasts.show(say(:not_copied), kind: :warning)
  }
}

pub view ShareDialog(on.close) {
  var page_address: Text = window.location.href.cut('#').0
  live address = "{@page_address}#{link.pack(open_hand.record)}"

  <dialog.Dialog aria-label={say(:share)} on.close={on.close()}>
    <h2>{say(:share)}</h2>
    <form on.submit={copy_to_clipboard(@address)}>
      <label>
        {say(:share_link)}<input readonly value={@address}/><small>{say(:about_link)}</small>
      </label>
      <footer>
        <button type="button" on.click={on.close()}>{say(:close)}</button>
        <button class="primary">{say(:copy_link)}</button>
      </footer>
    </form>
  </dialog.Dialog>
}
