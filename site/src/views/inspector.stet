// The case for and against each holder of the tile that's picked, or else a key to the chart.
import icons { Icon }
import ../phrases
import ../state/review
import ../rules/seat { Holder }
import ../rules/tile { Tile }
import ../state/place
import ../state/players
import ../words { say }
import ./badges { HolderBadge }
import ./domino { Domino }
import ./meter { Meter }

pub view Inspector(tile: Tile, on.close) {
  <aside class="inspector">
    <header>
      <Domino left={tile.high} right={tile.low}/>
      <h2>{say(:who_held(tile.name()))}</h2>
      <button class="ghost icon small" aria-label={say(:close)} on.click={on.close()}>
        <Icon name={icons.x}/>
      </button>
    </header>
    match review.position.place_of(tile) {
      :in_hand => <p>{say(:in_own_hand(players.name(place.viewer)))}</p>
      :played(at) => <p>
        {say(:played_at(players.name_shown_at(review.position.turns[at].seat), at + 1))}
      </p>
      :hidden => {
        for holder in Holder.all { <Case tile={tile} holder={holder}/> }
        if review.real_holder(tile) is some(real) {
          <p class="truth"><Icon name={icons.eye}/><b>{phrases.reveal_holder(real)}</b></p>
        }
        if review.odds is not none { <p class="fine-print">{say(:about_odds)}</p> }
      }
    }
  </aside>
}

view Case(tile: Tile, holder: Holder) {
  <div
    class="case"
    class.held={review.is_real_holder(tile, holder)}
    data-holder={players.holder_color_key(holder)}
  >
    verdict = review.chart.verdict(tile, holder)
    is_doubted = review.chart.is_doubted(tile, holder)
    <HolderBadge holder={holder} is_crossed={verdict != :possible} is_doubted={is_doubted}/>
    <b>{players.holder_name(holder)}</b>
    <span class="reason">
      match verdict {
        :possible => if review.odds is some(odds) {
          <Meter percent={odds.holds(holder, tile).percent()}/>
        } else {
          {say(:possible)}
        }
        :no_tiles_left => "{say(:no_tiles_left)}"
        :passed(pass) => <button class="link" on.click={place.go_to(pass.at + 1)}>
          {say(:move_label(pass.at + 1, phrases.describe(review.position.turns[pass.at])))}
          if is_doubted { ", " <strong>{say(:doubted)}</strong> }
        </button>
        :counted_out(tally) => "{say(:counted_out(phrases.members(tally.group), tally.held))}"
      }
    </span>
  </div>
}

pub view ChartKey() {
  live doubted = Holder.all.first_where(
    holder => review.position.hidden.any(tile => review.chart.is_doubted(tile, holder))
  )

  <aside class="key">
    <h2>{say(:how_to_read)}</h2>
    <p><HolderBadge holder={:east}/>{say(:key_possible(players.name_shown_at(:east)))}</p>
    <p>
      <HolderBadge holder={:east} is_crossed={true}/>
      {say(:key_crossed(players.name_shown_at(:east)))}
    </p>
    if @doubted is some(holder) {
      <p><HolderBadge holder={holder} is_crossed={true} is_doubted={true}/>{say(:key_doubted)}</p>
    }
    <p><HolderBadge holder={:asleep}/>{say(:key_asleep)}</p>
    if place.shows_real_holders {
      <p class="truth"><Icon name={icons.eye}/>{say(:key_real)}</p>
    }
    <p><span class="ring"></span>{say(:key_changed)}</p>
    <p class="fine-print">{say(:pick_a_tile)}</p>
  </aside>
}
