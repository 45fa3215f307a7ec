// Picks the seat that a finished hand is replayed from, and leads to the tiles that open more
// seats.
import ../review
import ../rules/seat { Seat }
import ../state/open_hand
import ../state/place
import ../words { say }
import ./domino { SeatBadge }

pub view Viewers() {
  if review.last_position.ending() is none { return }
  <div class="viewers">
    <div class="offered" role="group" aria-label={say(:seen_from)}>
      <b aria-hidden="true">{say(:seen_from)}</b>
      for player in Seat.all if open_hand.showdown.knows(player) {
        <button
          class="small"
          data-holder={player.name}
          aria-label={say(:take_seat(review.player_name(player)))}
          aria-pressed={player == place.viewer}
          on.click={place.take_seat(player)}
        >
          <SeatBadge player={player}/><span class="name">{review.player_name(player)}</span>
        </button>
      }
    </div>
    <button class="link" on.click={go_to_result()}>
      {say(if open_hand.showdown.missing().is_empty() { :see_result } else { :turn_up_tiles })}
    </button>
  </div>
}

fn go_to_result() {
  place.go_to(place.last_step)
  Window.focus("result")
}
