// The form that takes the tiles that one player had left.
import ../phrases
import ../rules/notation
import ../rules/record { Record }
import ../rules/seat { Player }
import ../rules/showdown
import ../state/changes
import ../state/open_hand
import ../state/players
import ../words { say }
import ./form { FormDialog, TilePicker }

// `shown` is the hand as it was when the form was opened.
data OpenForm { player: Player, shown: Record }

var form: OpenForm? = none

pub fn open_form(player: Player) { @form = OpenForm { player, shown: open_hand.record } }

// Another tab may delete the hand.
task close_with_hand {
  restart on open_hand.id

  @form = none
}

pub view TurnUpDialog() {
  if @form is some(form) { <Form player={form.player} shown={form.shown}/> }
}

view Form(player: Player, shown: Record) {
  live entered = notation.write_tiles(shown.turned_up.get(player.real_seat) else [])
  live wanted = shown.last_position().tiles_left(player.real_seat)
  live spoken_for = showdown.spoken_for(shown.last_position(), shown.turned_up, player.real_seat)

  // Tapping a tile types it, so the two ways of entering can't disagree.
  var typed = notation.write_tiles(shown.turned_up.get(player.real_seat) else [])
  live picked = notation.tiles_among(@typed)

  fn save() {
    tiles = notation.read_tiles(@typed) catch _ { return }
    was_saved = changes.turn_up(shown, player, tiles) catch _ { return }

    // If another tab has changed the hand, the form catches up and keeps what was typed.
    if was_saved { @form = none } else { open_form(player) }
  }

  <FormDialog
    heading={say(:tiles_left_by(players.name(player)))}
    is_changed={@typed != @entered}
    problem={find_problem(shown, player, @typed)}
    on.save={save()}
    on.close={@form = none}
  >
    <label>
      {say(:type_tiles)}
      <input id="written-tiles" autocomplete="off" spellcheck="false" value={edit @typed}/>
      if not @entered.is_empty() { <small>{say(:replaces(@entered))}</small> }
    </label>
    <TilePicker
      legend={say(:tap_tiles(@picked.size, @wanted))}
      picked={@picked}
      wanted={@wanted}
      set_apart={@spoken_for}
      on.toggle={@typed = notation.toggle_tile(@typed, value)}
    />
  </FormDialog>
}

fn find_problem(shown: Record, player: Player, typed: Str) -> Text? {
  tiles = notation.read_tiles(typed) catch not_a_tile { return say(:not_a_tile(not_a_tile.word)) }
  misfit = try showdown.misfit(shown.last_position(), shown.turned_up, player.real_seat, tiles)
  phrases.objection(misfit, player)
}
