// The colored letters that stand for players and holders, and the tag for a tile's real holder.
import icons { Icon }
import ../rules/seat { Holder, Player }
import ../rules/showdown { RealHolder }
import ../state/players
import ../words { say }

fn letter(holder: Holder) -> Text {
  if holder.seat is some(seat) { say(:seat_letter(players.shown_at(seat).real_seat)) } else { "z" }
}

pub view PlayerBadge(player: Player) {
  <span class="letter" data-holder={players.color_key(player)} aria-hidden="true">
    {say(:seat_letter(player.real_seat))}
  </span>
}

pub view HolderBadge(
  holder: Holder,
  is_crossed: Bool = false,
  is_doubted: Bool = false,
  is_real: Bool = false,
) {
  <span
    class="letter"
    class.crossed={is_crossed}
    class.doubted={is_doubted}
    class.real={is_real}
    data-holder={players.holder_color_key(holder)}
    aria-hidden="true"
  >
    {letter(holder)}
    if is_crossed { <span class="stroke"></span> }
  </span>
}

// Names a tile's real holder, in a shape that no deduction has.
pub view RealTag(real: RealHolder) {
  <span class="real-tag" class.unknown={real == :not_known} aria-hidden="true">
    if real != :not_known { <Icon name={icons.eye}/> }
    <span>
      match real {
        :player(seat) => "{players.name(Player.really_at(seat))}"
        :asleep => "{say(:tag_asleep)}"
        :not_known => "{say(:tag_unknown)}"
      }
    </span>
  </span>
}
