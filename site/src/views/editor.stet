// The form that sets up a new hand, or corrects an old one.
import router
import widgets/dialog
import ../phrases
import ../rules/draft { Draft }
import ../rules/record { Record }
import ../rules/seat { Seat, tiles_each }
import ../rules/tile { full_set }
import ../words { Say, say }
import ./domino { Domino }

const tiles = full_set()

table name_label(seat: Seat) -> Say {
  :south => :south_field
  :east  => :east_field
  :north => :north_field
  :west  => :west_field
}

pub view Editor(heading: Str, start: Draft, on.save: Record, on.close) {
  var draft = start
  var has_tried = false
  live problem = find_problem(@draft)

  task ask_before_leaving {
    run while @draft != start

    await router.ask_before_leaving(say(:discard_question))
  }

  // Escape and a phone's Back button are easily pressed by mistake.
  action dismiss() {
    skip if running

    if @draft == start or await may_discard() { await on.close() }
  }

  fn save() {
    @has_tried = true
    on.save(@draft.finish() catch _ { return })
  }

  <dialog.AlertDialog class="editor" aria-label={heading} on.close={dismiss()}>
    <h2>{heading}</h2>
    <form on.submit={save()}>
      <Players draft={edit @draft}/>
      <TilePicker draft={edit @draft}/>
      <label>
        {say(:moves)}
        <textarea id="written-moves" spellcheck="false" value={edit @draft.moves}></textarea>
        <small>{say(:moves_hint)}</small>
      </label>
      <footer>
        if @has_tried and @problem is some(problem) { <p class="danger" role="alert">{problem}</p> }
        <button type="button" on.click={on.close()}>{say(:cancel)}</button>
        <button class="primary">{say(:save)}</button>
      </footer>
    </form>
  </dialog.AlertDialog>
}

fn may_discard() -> Bool {
  await dialog.confirm(
    say(:discard_question),
    accept: say(:discard),
    decline: say(:keep_editing),
    is_destructive: true,
  )
}

fn find_problem(draft: Draft) -> Text? {
  _ = draft.finish() catch problem {
    return match problem {
      :too_few_tiles(missing) => say(:too_few_tiles(missing))
      :misread(misread) => phrases.complaint(misread)
    }
  }

  none
}

view Players(edit draft: Draft) {
  <div class="players">
    <label class="title">{say(:hand_title)}<input maxlength="80" value={edit @draft.title}/></label>
    <label>
      {say(:opener)}
      <select id="opener" value={edit @draft.opener}>
        for seat in Seat.all {
          <option value={seat.name}>{say(:seat_name(seat))}</option>
        }
      </select>
    </label>
    for seat in Seat.all {
      <label>
        {say(name_label(seat))}<input maxlength="20" value={edit @draft.names[Int(seat)]}/>
      </label>
    }
  </div>
}

view TilePicker(edit draft: Draft) {
  <fieldset>
    <legend>{say(:dealt(@draft.picked.size))}</legend>
    <div class="picker">
      <div class="rack" aria-hidden="true">
        for tile in @draft.picked.sorted() key tile.name() {
          <Domino left={tile.high} right={tile.low}/>
        }
        for _ in @draft.picked.size..tiles_each { <i></i> }
      </div>
      for tile in tiles key tile.name() {
        is_picked = @draft.picked.has(tile)
        <button
          type="button"
          class="plain"
          aria-label={tile.name()}
          aria-pressed={is_picked}
          disabled={not is_picked and @draft.picked.size == tiles_each}
          style.--row={tile.high + 1}
          style.--column={tile.low + 1}
          on.click={@draft.toggle(tile)}
        >
          <Domino left={tile.high} right={tile.low}/>
        </button>
      }
    </div>
  </fieldset>
}
