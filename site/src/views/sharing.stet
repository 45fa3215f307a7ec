// Gives out a link to the open hand.
import browser
import widgets/dialog
import widgets/toasts
import ../state/address
import ../words { say }

action copy_to_clipboard(link: Text) {
  skip if running

  if await Clipboard.write(link) {
    toasts.show(say(:copied), kind: :success)
  } else {
    toasts.show(say(:not_copied), kind: :warning)
  }
}

pub view ShareDialog(on.close) {
  var page_address: Text = window.location.href.cut('#').0
  live link = "{@page_address}#{address.packed_hand}"

  <dialog.Dialog aria-label={say(:share)} on.close={on.close()}>
    <h2>{say(:share)}</h2>
    <form on.submit={copy_to_clipboard(@link)}>
      <label>
        {say(:share_link)}<input readonly value={@link}/><small>{say(:about_link)}</small>
      </label>
      <footer>
        <button type="button" on.click={on.close()}>{say(:close)}</button>
        <button class="primary">{say(:copy_link)}</button>
      </footer>
    </form>
  </dialog.Dialog>
}
