import ./games { after, nines, play_out }

fn tidied(text: Str) -> Text { read_moves(text, after(nines, "")).map(write_move).join(" ") }

expect tidied("") == ""
expect tidied(" 9/5,35\n P  paso ") == "9-5 5-3 pass pass"
expect tidied("9-5 10-2") fails Misread.unreadable("10-2")
expect tidied("9-5 2-1") fails Misread.refused(2, "2-1", :does_not_fit)

test "a tile that fits both ends is laid on its first number" {
  expect tidied("95 53 p p 39") == "9-5 5-3 pass pass 3-9"
  expect tidied("95 53 p p 93") == "9-5 5-3 pass pass 9-3"
}

test "a whole hand reads back as it was written" (seed: u32) {
  game = play_out(seed)
  expect read_moves(game.moves.map(write_move).join(" "), game.positions[0]) == game.moves
}
