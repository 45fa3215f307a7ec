// Who is shown in each seat, and what they're called. The viewer is always shown at :south, which
// is the bottom of the table.
import ../rules/seat { Holder, Player, Seat }
import ../words { say }
import ./open_hand
import ./place

pub fn shown_at(seat: Seat) -> Player { Player.really_at(seat.player_for(place.viewer.real_seat)) }

pub fn name(player: Player) -> Text {
  given = open_hand.record.names[Int(player.real_seat)]
  if given.is_blank() { say(:seat_name(player.real_seat)) } else { given }
}

pub fn name_shown_at(seat: Seat) -> Text { name(shown_at(seat)) }

pub fn holder_name(holder: Holder) -> Text {
  if holder.seat is some(seat) { name_shown_at(seat) } else { say(:asleep) }
}

// What the style sheet calls a player, to give them their color.
pub fn color_key(player: Player) -> Text { player.real_seat.name }

pub fn holder_color_key(holder: Holder) -> Text {
  if holder.seat is some(seat) { color_key(shown_at(seat)) } else { holder.name }
}
