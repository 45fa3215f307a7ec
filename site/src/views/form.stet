// The parts that the page's forms share.
import router
import widgets/dialog
import ../rules/tile { Tile, full_set }
import ../words { say }
import ./domino { Domino }

const tiles = full_set()

// `problem` is what's wrong with the form as it stands, and shows once Save has been pressed.
pub view FormDialog(
  heading: Str,
  is_changed: Bool,
  problem: Text?,
  on.save,
  on.close,
  children: view(),
) {
  var has_tried = false

  task ask_before_leaving {
    run while is_changed

    await router.ask_before_leaving(say(:discard_question))
  }

  // Escape and a phone's Back button are easily pressed by mistake.
  action dismiss() {
    skip if running

    if not is_changed or await may_discard() { await on.close() }
  }

  fn save() {
    @has_tried = true
    on.save()
  }

  <dialog.AlertDialog class="editor" aria-label={heading} on.close={dismiss()}>
    <h2>{heading}</h2>
    <form on.submit={save()}>
      children()
      <footer>
        if @has_tried and problem is some(text) { <p class="danger" role="alert">{text}</p> }
        <button type="button" on.click={on.close()}>{say(:cancel)}</button>
        <button class="primary">{say(:save)}</button>
      </footer>
    </form>
  </dialog.AlertDialog>
}

fn may_discard() -> Bool {
  await dialog.confirm(
    say(:discard_question),
    accept: say(:discard),
    decline: say(:keep_editing),
    is_destructive: true,
  )
}

// The whole set, to pick `wanted` tiles from. One that's set apart can't be tapped in, but if it
// has been picked some other way, it can be tapped out.
pub view TilePicker(
  legend: Str,
  picked: [Tile],
  wanted: Int,
  set_apart: [Tile] = [],
  on.toggle: Tile,
) {
  <fieldset>
    <legend>{legend}</legend>
    if not set_apart.is_empty() { <small>{say(:about_set_apart)}</small> }
    <div class="picker">
      <div class="rack" aria-hidden="true">
        for tile in picked.sorted() key tile.name() {
          <Domino left={tile.high} right={tile.low}/>
        }
        for _ in picked.size..wanted { <i></i> }
      </div>
      for tile in tiles key tile.name() {
        is_picked = picked.has(tile)
        is_set_apart = set_apart.has(tile)
        <button
          type="button"
          class="plain"
          class.set-apart={is_set_apart}
          aria-label={tile.name()}
          aria-pressed={is_picked}
          disabled={not is_picked and (is_set_apart or picked.size >= wanted)}
          style.--row={tile.high + 1}
          style.--column={tile.low + 1}
          on.click={on.toggle(tile)}
        >
          <Domino left={tile.high} right={tile.low}/>
        </button>
      }
    </div>
  </fieldset>
}
