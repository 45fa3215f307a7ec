// Packs a hand into the end of a link. It travels as a draft, so that it's checked on arrival just
// as if it had been typed.
import codec
import json { Json }
import ./draft { Draft }
import ./record { Record }
import ./showdown { TurnedUp }
import ./tile { Tile }

data Packed is Json { draft: Draft, disputes: Map<Tile, Text>, turned_up: TurnedUp = Map() }

pub fn pack(record: Record) -> Text {
  codec.base64_url(json.encode(Packed {
    draft: Draft.from(record),
    disputes: record.disputes,
    turned_up: record.showdown().turned_up,
  }))
}

pub fn unpack(text: Str) -> Record? {
  claim if result is some(record) { record.is_legal() }
  claim if result is some(record) and record.last_position() returns end {
    every seat, tiles in record.turned_up { showdown.fits(end, record.turned_up, seat, tiles) }
  }

  // An unknown name is refused, since it may be what damage has left of "turned_up".
  packed = json.decode_strict<Packed>(try codec.from_base64(text)) catch _ { return none }
  var record = packed.draft.finish() catch _ { return none }
  record.adopt_disputes(packed.disputes)
  record.turned_up = packed.turned_up
  if record.misfits().is_empty() { record } else { none }
}
