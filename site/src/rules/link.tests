import ./games { play_out, saturday, tiles }
import ./samples
import ./seat { Seat }
import ./tile { full_set }

expect unpack(pack(samples.blocked)) == samples.blocked
expect unpack(pack(samples.blocked).first_bytes(400)) is none

test "any hand comes back from its link" (seed: u32, name: Text) {
  game = play_out(seed, lie_percent: 10)
  (start, title) = (game.positions[0], name.trim())
  record = Record {
    title,
    names: ["", title, "", ""],
    dealt: start.hand.sorted(),
    opener: start.to_move,
    moves: game.moves,
  }

  expect unpack(pack(record)) == record
}

test "a link to a hand that can't have been played is refused" {
  good = Draft.from(samples.blocked)
  draft = each(
    Draft { ..good, moves: "99 99" },
    Draft { picked: full_set() },
    Draft { picked: List.filled(10, Tile(9, 9)) },
  )
  expect unpack(codec.base64_url(json.encode(Packed { draft, disputes: Map() }))) is none
}

test "turned-up tiles come back from a link" (seed: u32, seats: List<Seat>) {
  record = play_out(seed, lie_percent: 10).turned_up(seats)
  expect unpack(pack(record)) == record
}

test "a link whose turned-up tiles don't fit is damaged" {
  (draft, turned_up) = (Draft.from(samples.blocked), saturday().turned_up)
  var packed = Packed { draft, disputes: samples.blocked.disputes, turned_up }
  expect unpack(codec.base64_url(json.encode(packed))) == saturday()

  match each(0..8) {
    0 => packed.turned_up[:north] = tiles("41")
    1 => packed.turned_up[:north] = []
    2 => packed.turned_up[:north] = tiles("41 99")
    3 => packed.turned_up[:north] = tiles("41 44")
    4 => packed.turned_up[:north] = tiles("41 41")
    5 => packed.turned_up[:north] = tiles("41 53")
    6 => packed.turned_up[:south] = tiles("30 44")
    else => packed.draft.moves = draft.moves.cut_last(' ').0
  }

  expect unpack(codec.base64_url(json.encode(packed))) is none
}

test "a link that has lost the name of its turned-up tiles, or gives a seat twice, is damaged" {
  text = (codec.from_base64(pack(saturday())) else panic("not base64")).utf8_lossy()
  (sound, damaged) =
    each(("turned_up", "turned_uq"), (`["west",`, `["west",[{"high":2,"low":1}]],["west",`))
  expect text.contains(sound) and unpack(codec.base64_url(text.replace(sound, damaged))) is none
}

test "saved tiles that don't fit are left out of a link" {
  var record = saturday()
  record.turned_up[:north] = tiles("41")
  expect unpack(pack(record))?.turned_up.keys() == [:east, :west]
}

test "a link from before tiles could be turned up still opens" {
  picked = List.filled_by(10, low => `{"high":9,"low":` + "{low}}").join(",")
  text = `{"draft":{"title":"Jueves","names":["","Beny","",""],"picked":[`
    + picked
    + `],"opener":"south","moves":"9-5 pass 5-3"},"disputes":[[{"high":5,"low":3},"¿Por qué?"]]}`
  expect unpack(codec.base64_url(text)) == Record {
    ..games.nines_record("95 p 53"),
    title: "Jueves",
    names: ["", "Beny", "", ""],
    disputes: Map.of([Tile(5, 3)], tile => (tile, "¿Por qué?")),
  }
}
