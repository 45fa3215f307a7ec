// The changes to a hand that can cost it a note or turned-up tiles, and what each of them keeps.
import ./record { Record }
import ./seat { Seat }
import ./tile { Tile }

pub type Amendment =
  | take_back
  | clear_tiles(Seat)
  | settle(Tile)
  // The form has no disputes or turned-up tiles, so `entered` has none.
  | correct(entered: Record)

pub fn Amendment.applied_to(self, hand: Record) -> Record {
  var amended = copy hand
  match self {
    :take_back => {
      amended.take_back()
      amended.clear_misfits()
    }
    :clear_tiles(seat) => amended.turned_up.retain((other, _) => other != seat)
    :settle(tile) => amended.disputes.retain((other, _) => other != tile)
    :correct(entered) => {
      amended = Record { ..entered, turned_up: hand.turned_up }
      amended.adopt_disputes(hand.disputes)
      amended.clear_misfits()
    }
  }

  amended
}
