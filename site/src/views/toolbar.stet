// Choosing a hand, and what can be done to it as a whole.
import icons { Icon }
import widgets/menus
import ../phrases
import ../rules/draft { Draft }
import ../rules/record { Record }
import ../state/changes
import ../state/open_hand
import ../state/place
import ../state/shelf
import ../words { say }
import ./editor { Editor }
import ./sharing { ShareDialog }
import ./tool { Tool }

type Editing = new_hand | correction(id: Text, original: Record)

var editing: Editing? = none

fn add_hand() { @editing = :new_hand }

fn edit_hand() { @editing = :correction(open_hand.id, open_hand.record) }

action save(edited: Editing, record: Record) {
  skip if running

  match edited {
    :new_hand => changes.add_hand(record)
    :correction(id, original) => if not await changes.correct(id, original, record) { return }
  }

  @editing = none
}

pub view Toolbar() {
  var is_sharing = false

  <div class="toolbar">
    <menus.Menu id="hands" class="hands" popup_label={say(:hands)}>
      view label() {
        <span class="title">{phrases.title_of(open_hand.record)}</span>
        <Icon name={icons.chevron_down}/>
      }
      for id, record in shelf.hands {
        <menus.RadioItem checked={id == open_hand.id} on.click={place.open(shelf.receipt_for(id))}>
          {phrases.title_of(record)}
        </menus.RadioItem>
      }
    </menus.Menu>
    <Tool label={say(:edit_hand)} on.use={edit_hand()}><Icon name={icons.pencil}/></Tool>
    <Tool label={say(:share)} on.use={@is_sharing = true}><Icon name={icons.share_2}/></Tool>
    <Tool label={say(:delete_hand)} on.use={changes.delete_hand()}>
      <Icon name={icons.trash_2}/>
    </Tool>
    <button class="primary" on.click={add_hand()}><Icon name={icons.plus}/>{say(:new_hand)}</button>
  </div>
  if @is_sharing { <ShareDialog on.close={@is_sharing = false}/> }
  if @editing is some(editing) {
    <Editor
      heading={say(if editing is :new_hand { :new_hand } else { :edit_hand })}
      start={if editing is :correction(_, original) { Draft.from(original) } else { Draft {} }}
      on.save={save(editing, value)}
      on.close={@editing = none}
    />
  }
}
