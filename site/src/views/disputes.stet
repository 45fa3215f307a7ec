// Marks the plays that people argue about, and rewinds to the moment before each.
import icons { Icon }
import locale
import ../phrases
import ../state/review
import ../rules/position { Laid, Turn, ends_after }
import ../rules/seat { Player, Seat }
import ../rules/tile { numbers }
import ../state/changes
import ../state/open_hand
import ../state/place
import ../state/players
import ../words { say }

pub view DisputeList() {
  live steps = open_hand.record.disputed_steps()

  if @steps.is_empty() { return }
  <div class="disputes">
    <b>{say(:disputes)}</b>
    for step in @steps {
      <button class="small" aria-pressed={step == place.step} on.click={place.go_to(step)}>
        <Icon name={icons.rewind}/>
        {say(:before_move(step + 1, phrases.describe(review.last_position.turns[step])))}
      </button>
    }
  </div>
}

// Shows only while the next move is in dispute.
pub view Dispute() {
  turn = review.last_position.turns.get(place.step) else return
  :played(laid) = turn.act else return
  note = open_hand.record.disputes.get(laid.tile()) else return

  <section class="panel dispute" key="{open_hand.id} {place.step}" tabindex="-1">
    <h2>{say(:in_dispute(phrases.describe(turn)))}</h2>
    <p>{whose_view(turn)}</p>
    if turn.seat != :south { <SeatOffer player={players.shown_at(turn.seat)}/> }
    <Heard laid={laid}/>
    <div class="note">
      <input
        aria-label={say(:dispute_note)}
        placeholder={say(:dispute_note)}
        value={note}
        on.input={changes.note_dispute(laid.tile(), value)}
      />
      <button on.click={changes.settle_dispute(laid.tile())}>
        <Icon name={icons.check}/>{say(:settle)}
      </button>
    </div>
  </section>
}

fn whose_view(turn: Turn) -> Text {
  viewer = players.name(place.viewer)
  say(
    if turn.seat == :south {
      :own_dispute(viewer)
    } else {
      :other_dispute(viewer, players.name_shown_at(turn.seat))
    }
  )
}

view SeatOffer(player: Player) {
  live name = players.name(player)

  <p class="seat-offer">
    if open_hand.showdown.knows(player.real_seat) {
      <button class="link" on.click={place.take_seat(player)}>{say(:see_it_from(@name))}</button>
    } else {
      {say(:seat_needs_tiles(@name))}
    }
  </p>
}

// Everyone hears a pass, so this much was known to whoever made the play.
view Heard(laid: Laid) {
  ends = ends_after(review.position.ends, laid)

  for pips in numbers if ends.has(pips) {
    seats = Seat.all.filter(seat => review.chart.passed_numbers(seat).has(pips))
    if seats.is_empty() { continue }
    <p class="heard">
      {say(:had_passed(pips, locale.list(seats.map(seat => players.name_shown_at(seat)))))}
    </p>
  }
}
