// Picks the seat that a finished hand is replayed from, and leads to the tiles that open more
// seats.
import ../state/review
import ../rules/seat { all_players }
import ../state/open_hand
import ../state/place
import ../state/players
import ../words { say }
import ./badges { PlayerBadge }

pub view Viewers() {
  if review.last_position.ending() is none { return }
  <div class="viewers">
    <div class="offered" role="group" aria-label={say(:seen_from)}>
      <b aria-hidden="true">{say(:seen_from)}</b>
      for player in all_players if open_hand.showdown.knows(player.real_seat) key player.real_seat {
        <button
          class="small"
          data-holder={players.color_key(player)}
          aria-label={say(:take_seat(players.name(player)))}
          aria-pressed={player == place.viewer}
          on.click={place.take_seat(player)}
        >
          <PlayerBadge player={player}/><span class="name">{players.name(player)}</span>
        </button>
      }
    </div>
    <button class="link" on.click={go_to_result()}>
      {say(if open_hand.showdown.missing().is_empty() { :see_result } else { :turn_up_tiles })}
    </button>
  </div>
}

fn go_to_result() {
  place.go_to(place.last_step)
  Window.focus("result")
}
