import ./games { play_out }
import ./samples
import ./tile { full_set }

expect unpack(pack(samples.blocked)) == samples.blocked
expect unpack(pack(samples.blocked).first_bytes(400)) is none

test "any hand comes back from its link" (seed: u32, name: Text) {
  game = play_out(seed, lie_percent: 10)
  (start, title) = (game.positions[0], name.trim())
  record = Record {
    title,
    names: ["", title, "", ""],
    dealt: start.hand.sorted(),
    opener: start.to_move,
    moves: game.moves,
  }

  expect unpack(pack(record)) == record
}

test "a link to a hand that can't have been played is refused" {
  good = Draft.from(samples.blocked)
  draft = each(
    Draft { ..good, moves: "99 99" },
    Draft { picked: full_set() },
    Draft { picked: List.filled(10, Tile(9, 9)) },
  )
  expect unpack(codec.base64_url(json.encode(Packed { draft, disputes: Map() }))) is none
}
