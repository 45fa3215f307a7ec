// Packs a hand into the end of a link. It travels as a draft, so that it's checked on arrival just
// as if it had been typed.
import codec
import json { Json }
import ./draft { Draft }
import ./record { Record }
import ./tile { Tile }

data Packed is Json { draft: Draft, disputes: Map<Tile, Text> }

pub fn pack(record: Record) -> Text {
  codec.base64_url(json.encode(Packed { draft: Draft.from(record), disputes: record.disputes }))
}

pub fn unpack(text: Str) -> Record? {
  claim if result is some(record) { record.is_legal() }

  bytes = try codec.from_base64(text)
  packed = try json.try_decode<Packed>(try bytes.utf8())
  var record = packed.draft.finish() catch _ { return none }
  record.adopt_disputes(packed.disputes)
  record
}
