// The hand that's open in this tab, as the club wrote it down. Another tab may change or delete it.
import ./shelf { Receipt }

var receipt = shelf.last_opened()

pub live id = shelf.id_for(@receipt)
pub live record = shelf.hands[@id]
pub live showdown = @record.showdown()

// Only place.stet calls this, since a hand is always opened at some place in it.
pub fn switch_to(receipt: Receipt) { @receipt = receipt }
