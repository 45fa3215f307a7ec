// Every change to the kept hands, and the questions that come first if something would be lost.
// app.stet has the claims that they're asked.
import locale
import widgets/dialog
import widgets/toasts
import ../phrases
import ../rules/amendment { Amendment }
import ../rules/notation
import ../rules/position { Move }
import ../rules/record { Record }
import ../rules/seat { Player, all_players }
import ../rules/showdown { Misfit, TurnedUp }
import ../rules/tile { Tile }
import ../words { say }
import ./open_hand
import ./place
import ./players
import ./shelf

pub fn add_hand(added: Record) { place.open(shelf.add(added)) }

pub fn receive(sent: Record) { place.open(shelf.receive(sent)) }

pub action delete_hand() {
  skip if running

  doomed = copy open_hand.id
  if await dialog.confirm(
    say(:delete_question(phrases.title_of(open_hand.record))),
    accept: say(:delete),
    decline: say(:cancel),
    is_destructive: true,
  ) {
    shelf.delete(doomed)
    place.open(shelf.receipt_for(shelf.hands.keys()[0]))
  }
}

pub action discard_unread() {
  skip if running

  offered = copy shelf.unread
  if await dialog.confirm(
    say(:discard_unread_question),
    detail: say(:about_discarding),
    accept: say(:discard),
    decline: say(:cancel),
    is_destructive: true,
  ) {
    shelf.discard(offered)
  }
}

pub fn add_moves(moves: [Move]) -> ignorable Bool {
  were_added = change_record(it => {
    for move in moves { it.add(move) }
  })

  place.go_to(place.last_step)
  were_added
}

// Returns false if the hand is no longer the one that was shown.
pub fn turn_up(shown: Record, player: Player, tiles: [Tile]) -> Bool fails Misfit {
  var changed = copy shown
  changed.turn_up(player.real_seat, tiles)
  save_change(copy open_hand.id, shown, changed)
}

pub fn note_dispute(tile: Tile, note: Str) { change_record(it => it.disputes[tile] = note) }

pub action take_back() {
  skip if running

  if await amend(copy open_hand.id, copy open_hand.record, :take_back) {
    place.go_to(place.last_step)
  }
}

pub action clear_tiles(player: Player) {
  skip if running

  await amend(copy open_hand.id, copy open_hand.record, :clear_tiles(player.real_seat))
}

pub action settle_dispute(tile: Tile) {
  skip if running

  await amend(copy open_hand.id, copy open_hand.record, :settle(tile))
}

// Returns false if someone says no to what the correction would cost.
pub fn correct(hand_id: Str, original: Record, entered: Record) -> Bool {
  await amend(hand_id, original, :correct(entered))
}

// Asks about whatever the amendment would cost the hand that was shown, and then saves it. Returns
// false if someone says no.
fn amend(hand_id: Str, shown: Record, amendment: Amendment) -> ignorable Bool {
  amended = amendment.applied_to(shown)
  if not await may_drop(shown.notes_dropped_by(amended), amendment) { return false }
  if not await may_clear(shown.tiles_dropped_by(amended), amendment) { return false }
  if amendment is :correct(_) {
    save_correction(hand_id, shown, amended)
  } else {
    save_change(hand_id, shown, amended)
  }

  true
}

// A note goes with its play or its dispute, and can't be brought back.
fn may_drop(notes: List<Text>, cause: Amendment) -> Bool {
  claim if result and not notes.is_empty() { dialog.confirm returned true }

  if notes.is_empty() { return true }
  await dialog.confirm(
    say(if cause is :settle(_) { :settle_question } else { :drop_notes_question(notes.size) }),
    detail: notes.join(" · "),
    accept: say(:delete),
    decline: say(:cancel),
    is_destructive: true,
  )
}

fn may_clear(dropped: TurnedUp, cause: Amendment) -> Bool {
  claim if result and not dropped.is_empty() { dialog.confirm returned true }

  if dropped.is_empty() { return true }
  owners = all_players.filter(player => dropped.has(player.real_seat))
  listed = owners.map(it => "{players.name(it)}: {notation.write_tiles(dropped[it.real_seat])}")
  reason = say(if cause is :clear_tiles(_) { :about_clearing } else { :would_not_fit })
  await dialog.confirm(
    say(:clear_question(locale.list(owners.map(it => players.name(it))))),
    detail: "{reason} {listed.join(" · ")}",
    accept: say(:clear),
    decline: say(:cancel),
    is_destructive: true,
  )
}

fn change_record(make_change: fn(edit Record)) -> ignorable Bool {
  var changed = copy open_hand.record
  make_change(edit changed)
  save_change(copy open_hand.id, copy open_hand.record, changed)
}

// A change is meant for the hand that was showing, so it isn't made if another tab has saved a
// different one since.
fn save_change(hand_id: Str, shown: Record, changed: Record) -> ignorable Bool {
  was_made = shelf.update(hand_id, shown, changed)
  if not was_made { toasts.show(say(:out_of_date), kind: :warning) }
  was_made
}

// If another tab has changed the hand since the form was opened, both versions are kept.
fn save_correction(hand_id: Str, original: Record, correction: Record) {
  if shelf.update(hand_id, original, correction) {
    place.reopen(shelf.receipt_for(hand_id))
  } else {
    add_hand(correction)
    toasts.show(say(:saved_apart), kind: :warning, duration: 0s)
  }
}
