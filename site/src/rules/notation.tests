import ./games { Game, after, nines, play_out }

fn tidied(text: Str) -> Text { read_moves(text, after(nines, "")).map(write_move).join(" ") }

expect tidied("") == ""
expect tidied(" 9/5,35\n P  paso ") == "9-5 5-3 pass pass"
expect tidied("9-5 10-2") fails Misread.unreadable("10-2")
expect tidied("9-5 2-1") fails Misread.refused(2, "2-1", :does_not_fit)

test "a tile that fits both ends is laid on its first number" {
  expect tidied("95 53 p p 39") == "9-5 5-3 pass pass 3-9"
  expect tidied("95 53 p p 93") == "9-5 5-3 pass pass 9-3"
}

test "a whole hand reads back as it was written" (seed: u32) {
  game = play_out(seed)
  expect read_moves(game.moves.map(write_move).join(" "), game.positions[0]) == game.moves
}

test "a tile that would fit with the last play on the other end is refused with that play" {
  flipped = Laid { inner: 3, outer: 9 }
  expect tidied("95 53 p p 93 p p p 91") fails Misread.other_end(9, "91", 5, flipped)
  expect tidied("95 53 p p 39 p p p 91").ends_with("3-9 pass pass pass 9-1")

  // The tile would fit neither way, the play had only one end, and the tile isn't East's to lay.
  expect tidied("95 53 p p 93 21") fails Misread.refused(6, "21", :does_not_fit)
  expect tidied("95 53 51") fails Misread.refused(3, "51", :does_not_fit)
  expect tidied("95 53 p p 93 91") fails Misread.refused(6, "91", :in_hand)
}

// Tries it, by replaying the hand with its last play flipped.
fn fits_if_flipped(game: Game, step: Int, word: Str) -> (Int, Laid)? {
  at = try game.moves[..step].find_last_where(move => move != :pass)
  :play(last) = game.moves[at] else return none
  flipped = Laid { inner: last.outer, outer: last.inner }
  var position = copy game.positions[at]
  position.make(:play(flipped)) catch _ { return none }
  for _ in at + 1..step { position.make(:pass) }

  _ = read_moves(word, position) catch _ { return none }
  (at + 1, flipped)
}

test "the other end is suggested exactly when it would let the tile be played" {
  set_time_limit(120s)
  game = play_out(u32(each(0..30)))
  for step, position in game.positions {
    for tile in full_set() {
      _ = read_moves(tile.name(), position) catch misread {
        hint = if misread is :other_end(_, _, at, flipped) { some((at, flipped)) } else { none }
        expect hint == fits_if_flipped(game, step, tile.name())
      }
    }
  }
}
