// The whole hand, with a row for each seat and a column for each round. Unlike the chart, this
// shows the moves still to come, and their flags.
import ../phrases
import ../state/review
import ../rules/passes
import ../rules/position { Turn }
import ../rules/seat { all_players }
import ../state/open_hand
import ../state/place
import ../state/players
import ../words { say }
import ./badges { PlayerBadge }

const round_pixels = 34
const rounds_behind = 5

pub view Sheet() {
  live doubted = review.rotated.doubted_turns()

  // Where the sheet is too wide to fit, it scrolls to keep the current round in view.
  task follow_step {
    restart on place.step

    await next_draw()
    Window.scroll("rounds", (place.step / 4 - rounds_behind) * round_pixels, 0)
  }

  <div class="sheet">
    <div class="seats">
      for row in 0..4 {
        <PlayerBadge player={all_players[(Int(open_hand.record.opener) + row) % 4]}/>
      }
    </div>
    <ol id="rounds" aria-label={say(:moves)}>
      for at, turn in review.last_position.turns key at {
        <li><Entry at={at} turn={turn} is_doubted={@doubted.has(at)}/></li>
      }
    </ol>
  </div>
}

view Entry(at: Int, turn: Turn, is_doubted: Bool) {
  live is_flagged = passes.is_flagged(open_hand.showdown, at)
  live is_disputed = turn.tile() is some(tile) and open_hand.record.disputes.has(tile)
  live label = say(:move_label(at + 1, phrases.describe(turn)))
    + (if @is_flagged { ", {say(:flagged)}" } else { "" })
    + (if is_doubted { ", {say(:doubted)}" } else { "" })
    + (if @is_disputed { ", {say(:disputed)}" } else { "" })

  <button
    class="plain entry"
    class.pass={turn.act is :passed(_)}
    class.flagged={@is_flagged}
    class.doubted={is_doubted and not @is_flagged}
    class.disputed={@is_disputed}
    class.to-come={at >= place.step}
    data-holder={players.color_key(players.shown_at(turn.seat))}
    aria-label={@label}
    data-tip={@label}
    aria-current={if at + 1 == place.step { "step" }}
    on.click={place.go_to(at + 1)}
  >
    match turn.act {
      :played(laid) => "{laid.name()}"
      :passed(_) => "{say(:pass_short)}"
    }
  </button>
}
