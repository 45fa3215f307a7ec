// Choosing a hand, and what can be done to it as a whole.
import icons { Icon }
import widgets/dialog
import widgets/menus
import ../review
import ../rules/record { Record }
import ../words { say }

fn title_of(record: Record) -> Text {
  if record.title.is_blank() { say(:untitled) } else { record.title }
}

action ask_to_delete() {
  skip if running

  id = copy review.id
  question = say(:delete_question(title_of(review.record)))
  if await dialog.confirm(
    question,
    accept: say(:delete),
    decline: say(:cancel),
    is_destructive: true,
  ) {
    review.delete(id)
  }
}

pub view Toolbar() {
  <div class="toolbar">
    <menus.Menu id="hands" class="hands" popup_label={say(:hands)}>
      view label() {
        <span class="title">{title_of(review.record)}</span><Icon name={icons.chevron_down}/>
      }
      for id, record in review.hands {
        <menus.RadioItem checked={id == review.id} on.click={review.open(id)}>
          {title_of(record)}
        </menus.RadioItem>
      }
    </menus.Menu>
    <Tool label={say(:delete_hand)} on.use={ask_to_delete()}><Icon name={icons.trash_2}/></Tool>
  </div>
}

view Tool(label: Str, on.use, children: view()) {
  <button class="ghost icon" aria-label={label} data-tip={label} on.click={on.use()}>
    children()
  </button>
}
