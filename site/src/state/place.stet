// Someone's place in the open hand: the step, the seat, the switch and which chart is showing.
// The replay is here too, since it moves the step, and any other move to a step stops it.
import ../rules/bookmark { Bookmark, Lens }
import ../rules/seat { Player, Seat }
import ./open_hand
import ./shelf { Receipt }

const time_per_move = 1.6s

// The place that was last asked for. The hand may have changed since, so that it no longer has that
// step or that seat.
var wanted = Bookmark.opening(open_hand.id, open_hand.record.first_step(), :tiles)

pub var is_playing = false

pub live last_step = open_hand.showdown.end.turns.size

// How many moves have been made at the moment that's showing.
pub live step = min(@wanted.step, @last_step)

live viewers_seat = if open_hand.showdown.knows(@wanted.viewer) {
  @wanted.viewer
} else {
  Seat.south
}

pub live viewer = Player.really_at(@viewers_seat)
pub live shows_real_holders = @wanted.shows_real_holders
pub live lens = @wanted.lens
pub live showing = Bookmark { ..@wanted, step: @step, viewer: @viewers_seat }

// Otherwise the seat would come back by itself when its tiles were entered again.
task leave_unknown_seat {
  run while @wanted.viewer != @viewers_seat

  @wanted.viewer = :south
}

// Another tab can change which hand is open here, by deleting one.
task start_each_hand_afresh {
  run while @wanted.hand_id != open_hand.id

  @wanted = Bookmark.opening(open_hand.id, @wanted.step, @lens)
}

pub fn open(receipt: Receipt) {
  shelf.mark_opened(receipt)
  open_hand.switch_to(receipt)
  move_to(Bookmark.opening(open_hand.id, open_hand.record.first_step(), @lens))
}

// Keeps the seat and the switch, so long as this is the hand that they were set for.
pub fn reopen(receipt: Receipt) {
  shelf.mark_opened(receipt)
  open_hand.switch_to(receipt)
  move_to(Bookmark { ..@wanted, step: open_hand.record.first_step() })
}

// Unlike opening a hand, this saves nothing, so it doesn't change which hand a reload opens.
pub fn resume(marked: Bookmark) {
  if not shelf.hands.has(marked.hand_id) { return }
  open_hand.switch_to(shelf.receipt_for(marked.hand_id))
  move_to(marked)
}

fn move_to(marked: Bookmark) {
  @wanted = marked
  go_to(marked.step)
}

pub fn go_to(step: Int) {
  @is_playing = false
  @wanted.step = step.clamp(0, @last_step)
}

pub fn take_seat(player: Player) { @wanted.viewer = player.real_seat }

pub fn show_real_holders(is_on: Bool) { @wanted.shows_real_holders = is_on }

pub fn pick_lens(picked: Lens) { @wanted.lens = picked }

pub fn toggle_playing() {
  if not @is_playing and @step == @last_step { @wanted.step = 0 }
  @is_playing = not @is_playing
}

task play_through {
  run while @is_playing

  while @step < @last_step {
    await sleep(time_per_move)
    @wanted.step = @step + 1
  }

  @is_playing = false
}
