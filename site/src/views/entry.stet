// Adds moves to the end of the open hand, by tapping or by typing.
import icons { Icon }
import router
import ../phrases
import ../state/review
import ../rules/notation
import ../rules/position { Laid }
import ../rules/tile { numbers }
import ../state/changes
import ../state/open_hand
import ../state/place
import ../state/players
import ../state/shelf
import ../words { say }
import ./badges { PlayerBadge }
import ./domino { Domino }

pub view MoveEntry() {
  is_finished = review.last_position.ending() is not none

  if open_hand.record.is_damaged() {
    <p class="danger" role="alert">{say(:damaged_hand(place.last_step + 1))}</p>
  } else if place.step < place.last_step {
    if not is_finished {
      <button on.click={place.go_to(place.last_step)}>{say(:go_on)}</button>
    }
  } else if is_finished {
    <button class="ghost" on.click={changes.take_back()}>
      <Icon name={icons.undo_2}/>{say(:take_back)}
    </button>
  } else {
    <section class="panel next-move" tabindex="-1">
      <Prompt/>
      <Trays/>
      <TypedMoves key={open_hand.id}/>
    </section>
  }
}

view Prompt() {
  <header>
    <PlayerBadge player={players.shown_at(review.position.to_move)}/>
    <h2>{say(:what_next(players.name_shown_at(review.position.to_move)))}</h2>
    <button disabled={place.step == 0} on.click={changes.add_moves([:pass])}>{say(:pass)}</button>
    <button
      class="ghost icon"
      aria-label={say(:take_back)}
      data-tip={say(:take_back)}
      disabled={place.step == 0}
      on.click={changes.take_back()}
    >
      <Icon name={icons.undo_2}/>
    </button>
  </header>
}

view Trays() {
  live plays = review.position.plays()

  if review.position.ends is some(ends) {
    for pips in numbers if ends.has(pips) {
      <div class="tray">
        <b>{say(:on_end(pips))}</b>
        <Plays plays={@plays.filter(laid => laid.inner == pips)}/>
      </div>
    }
  } else {
    <Plays plays={@plays}/>
  }
}

view Plays(plays: [Laid]) {
  live lacking = review.chart.passed_numbers(review.position.to_move)

  <div class="plays">
    if plays.is_empty() { <span class="fine-print">{say(:nothing_fits)}</span> }
    for laid in plays key laid.name() {
      is_suspect = @lacking.any(pips => laid.tile().has(pips))
      <button
        class="plain play"
        class.suspect={is_suspect}
        aria-label={say(:lay(laid.name()))}
        data-tip={if is_suspect { say(:would_contradict) }}
        on.click={changes.add_moves([:play(laid)])}
      >
        <Domino left={laid.inner} right={laid.outer}/>
      </button>
    }
  </div>
}

// What has been typed for each hand, and not yet added. It outlasts its field, which goes whenever
// the hand is rewound.
var typed_by_hand = Map<Text, Text>()

task ask_before_leaving {
  run while @typed_by_hand.any((id, typed) => shelf.hands.has(id) and not typed.is_blank())

  await router.ask_before_leaving(say(:discard_question))
}

view TypedMoves() {
  live typed: Text = @typed_by_hand.get(open_hand.id) else ""

  // A complaint is about one step, and is hidden once the hand has moved on.
  var complaint: (Int, Text)? = none

  fn add() {
    moves = notation.read_moves(@typed, review.position) catch misread {
      @complaint = (place.step, phrases.complaint(misread))
      return
    }

    if changes.add_moves(moves) { @typed_by_hand[open_hand.id] = "" }
    @complaint = none
  }

  <form on.submit={add()}>
    <input
      aria-label={say(:type_moves)}
      placeholder={say(:type_moves)}
      autocomplete="off"
      value={@typed}
      on.input={@typed_by_hand[open_hand.id] = value}
    />
    <button disabled={@typed.is_blank()}>{say(:add)}</button>
  </form>
  if @complaint is some((step, text)) and step == place.step {
    <p class="danger" role="alert">{text}</p>
  }
}
