// What the viewer could tell at the step that's showing. The table is rotated to put the viewer at
// :south, so a Seat or a Holder from here says where someone is shown. players.stet says who it is.
import ../rules/news { News }
import ../rules/odds { Odds }
import ../rules/seat { Holder }
import ../rules/showdown { RealHolder }
import ../rules/tile { Tile }
import ./open_hand
import ./place
import ./players

pub live rotated =
  open_hand.record.seen_from(place.viewer.real_seat) else panic("the viewer's tiles are known")

pub live last_position = @rotated.last_position()
pub live chart = @rotated.chart_at(place.step)
pub live position = @chart.position
pub live odds = Odds.from(@chart)
pub live previous_chart = @rotated.chart_at(max(place.step - 1, 0))
pub live news = News.between(@previous_chart, @chart)

// Only a tile that's hidden at this step is marked, and only while the switch is on.
pub fn real_holder(tile: Tile) -> RealHolder? {
  if place.shows_real_holders and @position.hidden.has(tile) {
    open_hand.showdown.real_holder(tile)
  } else {
    none
  }
}

pub fn is_real_holder(tile: Tile, holder: Holder) -> Bool {
  real = real_holder(tile) else return false
  seat = holder.seat else return real == :asleep
  real == :player(players.shown_at(seat).real_seat)
}
