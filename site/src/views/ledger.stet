// Where the fifty-five tiles are. It's also the key to the chart's letters.
import ../state/review
import ../rules/chart { share }
import ../rules/seat { Holder }
import ../state/place
import ../state/players
import ../words { say }
import ./badges { HolderBadge, PlayerBadge }

pub view Ledger() {
  live played = review.position.turns.count(turn => turn.tile() is not none)
  live in_hand = review.position.hand.size

  <ul class="ledger" aria-label={say(:ledger)}>
    <li>
      <PlayerBadge player={place.viewer}/>
      <Count name={players.name(place.viewer)} count={@in_hand}/>
    </li>
    for holder in Holder.all {
      <li>
        <HolderBadge holder={holder}/>
        <Count name={players.holder_name(holder)} count={share(review.position, holder)}/>
      </li>
    }
    <li><Count name={say(:on_table)} count={@played}/></li>
    <li class="total">"= {@played + @in_hand + review.position.hidden.size}"</li>
  </ul>
}

view Count(name: Str, count: Int) { <span class="count">"{name} " <b>"{count}"</b></span> }
