// The table as the viewer sees it, from the bottom.
import ../state/review
import ../rules/holding { holding }
import ../rules/line { half_width, lay_out }
import ../rules/seat { Seat }
import ../state/place
import ../state/players
import ../words { Say, say }
import ./badges { PlayerBadge }
import ./domino { Domino, Face }

pub view Board() {
  <section class="board" aria-label={say(:the_table)}>
    for seat in Seat.all { <SeatedPlayer seat={seat}/> }
    <Line/>
    if review.position.ends is some(ends) {
      <p class="ends">{say(:open_ends(min(ends.left, ends.right), max(ends.left, ends.right)))}</p>
    } else {
      <p class="opening">{say(:opens(players.name_shown_at(review.position.to_move)))}</p>
    }
  </section>
}

view SeatedPlayer(seat: Seat) {
  live player = players.shown_at(seat)
  live is_to_move = review.position.to_move == seat and review.position.ending() is none
  live lacking = review.chart.passed_numbers(seat)
  live count = review.position.tiles_left(seat)

  <div
    class="player"
    data-side={seat.name}
    data-holder={players.color_key(@player)}
    class.to-move={@is_to_move}
  >
    <span class="nameplate"><PlayerBadge player={@player}/><b>{players.name(@player)}</b></span>
    <PipCount seat={seat}/>
    if seat == :south {
      <span class="hand">
        for tile in review.position.hand.sorted() key tile.name() {
          <Domino left={tile.high} right={tile.low}/>
        }
      </span>
    } else {
      <span class="backs" role="img" aria-label={say(:tile_count(@count))}>
        for _ in 0..@count { <i></i> }
      </span>
    }
    if not @lacking.is_empty() {
      <span class="lacks">{say(:lacks(@lacking.map(pips => "{pips}").join(" ")))}</span>
    }
  </div>
}

view PipCount(seat: Seat) {
  live held = holding(review.chart, seat)

  name = players.name_shown_at(seat)
  (shown, spoken) = match @held {
    :exactly(pips) => (Say.pip_count(pips), Say.holds_pips(name, pips))
    :between(fewest, most, average) =>
      (Say.pip_range(fewest, most, average), Say.holds_range(name, fewest, most, average))
    :not_known => (Say.pips_not_known, Say.holds_not_known(name))
  }

  <span class="pip-count" role="img" aria-label={say(spoken)}>{say(shown)}</span>
}

view Line() {
  live line = lay_out(review.position.turns)

  // The drawing shrinks to fit if one arm winds a long way.
  live top = min(@line.map(placed => placed.y).min() else 0.0, -3.0) - 1.2
  live bottom = max(@line.map(placed => placed.y).max() else 0.0, 3.0) + 1.2

  <svg
    class="line"
    role="img"
    aria-label={say(:line_of_play)}
    viewBox="{-half_width} {@top} {2.0 * half_width} {@bottom - @top}"
  >
    for placed in @line {
      <g class="laid" transform="translate({placed.x} {placed.y}) rotate({placed.degrees})">
        <Face left={placed.laid.inner} right={placed.laid.outer}/>
        if placed.at == place.step - 1 {
          <rect class="latest" x="-1" y="-0.5" width="2" height="1" rx="0.16"/>
        }
      </g>
    }
  </svg>
}
