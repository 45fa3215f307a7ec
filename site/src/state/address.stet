// What travels at the end of the page's address: a whole hand in a Share link, or someone's place
// in the link to the other language.
import router
import widgets/toasts
import ../rules/bookmark
import ../rules/link
import ../words { say }
import ./changes
import ./open_hand
import ./place

pub live packed_hand = link.pack(open_hand.record)
pub live packed_place = bookmark.pack(place.showing)

task follow_link {
  restart on router.fragment()

  packed = router.fragment()
  if packed.is_empty() { return }
  if link.unpack(packed) is some(record) {
    changes.receive(record)
  } else if bookmark.unpack(packed) is some(marked) {
    place.resume(marked)
  } else {
    toasts.show(say(:bad_link), kind: :error, duration: 0s)
  }

  // Otherwise a reload would bring back the hand or the place as it was, over any later changes.
  router.replace("#")
}
