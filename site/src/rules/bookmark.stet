// Someone's place in a hand that this browser keeps. Each language is its own document, so this is
// also packed into the end of the link to the other one.
import codec
import json { Json }
import ./seat { Seat }

// Which of the two charts is showing.
pub type Lens = tiles | numbers

pub data Bookmark { hand_id: Text, step: Int, viewer: Seat, shows_real_holders: Bool, lens: Lens }
pub Bookmark is Json

// Each hand opens from South, with the switch off.
pub fn Bookmark.opening(hand_id: Str, step: Int, lens: Lens) -> Bookmark {
  Bookmark { hand_id, step, viewer: :south, shows_real_holders: false, lens }
}

pub fn pack(place: Bookmark) -> Text { codec.base64_url(json.encode(place)) }

pub fn unpack(text: Str) -> Bookmark? {
  json.decode_strict<Bookmark>(try codec.from_base64(text)) catch _ { none }
}

test "a bookmark unpacks as it was packed" (place: Bookmark) { expect unpack(pack(place)) == place }
