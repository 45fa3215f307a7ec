// All fifty-five tiles, each with the holders that it could still have.
import ../phrases
import ../state/review
import ../rules/seat { Holder }
import ../rules/tile { Tile, full_set }
import ../state/place
import ../state/players
import ../words { say }
import ./badges { HolderBadge, RealTag }
import ./domino { Domino }
import ./inspector { ChartKey, Inspector }

const tiles = full_set()

pub view TileChart() {
  var picked: Tile? = none

  <label class="reveal">
    <input
      type="checkbox"
      role="switch"
      checked={place.shows_real_holders}
      on.change={place.show_real_holders(checked)}
    />
    {say(:show_real)}
  </label>
  <div class="chart" on.keydown.escape={@picked = none}>
    if @picked is some(tile) {
      <Inspector tile={tile} on.close={@picked = none}/>
    }
    for tile in tiles key tile.name() {
      <Cell
        tile={tile}
        is_picked={@picked == tile}
        on.pick={@picked = if @picked == tile { none } else { tile }}
      />
    }
    <ChartKey/>
  </div>
}

view Cell(tile: Tile, is_picked: Bool, on.pick) {
  live location = review.position.place_of(tile)
  live holders = review.chart.holders(tile)
  live doubted = Holder.all.filter(holder => review.chart.is_doubted(tile, holder))
  live real = review.real_holder(tile)
  live deduced = match @location {
    :played(at) =>
      say(:cell_played(tile.name(), players.name_shown_at(review.position.turns[at].seat)))
    :in_hand => "{tile.name()}: {players.name(place.viewer)}"
    :hidden if @doubted.is_empty() => "{tile.name()}: {phrases.any_of(@holders)}"
    :hidden => "{tile.name()}: {phrases.any_of(@holders)}. "
      + say(:crosses_in_doubt(@doubted.size, phrases.all_of(@doubted)))
  }

  live label = if @real is some(real) {
    "{@deduced}{if @deduced.ends_with(".") { "" } else { "." }} {phrases.reveal_holder(real)}"
  } else {
    @deduced
  }

  live known_holder: Text? = match @location {
    :in_hand => players.color_key(place.viewer)
    :hidden if review.chart.certain_holder(tile) is some(holder) => players.holder_color_key(holder)
    else => none
  }

  <button
    class="plain cell"
    class.played={@location is :played(_)}
    class.changed={review.news.changed.has(tile) or @location == :played(place.step - 1)}
    data-holder={@known_holder}
    aria-label={@label}
    aria-pressed={is_picked}
    on.click={on.pick()}
    style.--row={tile.high + 1}
    style.--column={tile.low + 1}
  >
    <Domino left={tile.high} right={tile.low}/>
    <span class="marks">
      match @location {
        :played(at) => <small>{players.name_shown_at(review.position.turns[at].seat)}</small>
        :in_hand => <small>{players.name(place.viewer)}</small>
        :hidden => for holder in Holder.all {
          <HolderBadge
            holder={holder}
            is_crossed={not @holders.has(holder)}
            is_doubted={@doubted.has(holder)}
            is_real={review.is_real_holder(tile, holder)}
          />
        }
      }
    </span>
    if @real is some(real) { <RealTag real={real}/> }
  </button>
}
