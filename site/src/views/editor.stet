// The form that sets up a new hand, or corrects an old one.
import ../phrases
import ../rules/draft { Draft }
import ../rules/record { Record }
import ../rules/seat { Seat, tiles_each }
import ../words { Say, say }
import ./form { FormDialog, TilePicker }

table name_label(seat: Seat) -> Say {
  :south => :south_field
  :east  => :east_field
  :north => :north_field
  :west  => :west_field
}

pub view Editor(heading: Str, start: Draft, on.save: Record, on.close) {
  var draft = start

  <FormDialog
    heading={heading}
    is_changed={@draft != start}
    problem={find_problem(@draft)}
    on.save={on.save(@draft.finish() catch _ { return })}
    on.close={on.close()}
  >
    <Players draft={edit @draft}/>
    <TilePicker
      legend={say(:dealt(@draft.picked.size))}
      picked={@draft.picked}
      wanted={tiles_each}
      on.toggle={@draft.toggle(value)}
    />
    <label>
      {say(:moves)}
      <textarea id="written-moves" spellcheck="false" value={edit @draft.moves}></textarea>
      <small>{say(:moves_hint)}</small>
    </label>
  </FormDialog>
}

fn find_problem(draft: Draft) -> Text? {
  _ = draft.finish() catch problem {
    return match problem {
      :too_few_tiles(missing) => say(:too_few_tiles(missing))
      :misread(misread) => phrases.complaint(misread)
    }
  }

  none
}

view Players(edit draft: Draft) {
  <div class="players">
    <label class="title">{say(:hand_title)}<input maxlength="80" value={edit @draft.title}/></label>
    <label>
      {say(:opener)}
      <select id="opener" value={edit @draft.opener}>
        for seat in Seat.all {
          <option value={seat.name}>{say(:seat_name(seat))}</option>
        }
      </select>
    </label>
    for seat in Seat.all {
      <label>
        {say(name_label(seat))}<input maxlength="20" value={edit @draft.names[Int(seat)]}/>
      </label>
    }
  </div>
}
