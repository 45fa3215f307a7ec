// Hands for the other tests to work on.
import random
import ./draft { Draft }
import ./notation
import ./position { Laid, Move, Position }
import ./record { Record }
import ./samples
import ./seat { Seat, others }
import ./tile { Tile, full_set }

pub fn tiles(text: Str) -> List<Tile> {
  notation.words(text).map(word => (notation.read_laid(word) else panic("not a tile")).tile())
}

pub const nines = "90 91 92 93 94 95 96 97 98 99"

// The position after South has opened, and these moves have been made.
pub fn after(dealt: Str, moves: Str) -> Position {
  var position = Position(tiles(dealt), :south)
  for move in notation.read_moves(moves, position) { position.make(move) }

  position
}

// A hand in which South has every nine, and opens.
pub fn nines_record(moves: Str) -> Record {
  Record {
    title: "",
    names: ["South", "East", "North", "West"],
    dealt: tiles(nines),
    opener: :south,
    moves: notation.read_moves(moves, after(nines, "")),
  }
}

pub fn turned_up(record: Record, east: Str = "", north: Str = "", west: Str = "") -> Record {
  var entered = copy record
  for at, typed in [east, north, west] {
    if not typed.is_empty() { entered.turn_up(others[at], tiles(typed)) }
  }

  entered
}

// "El tranque del sábado", with everyone's tiles.
pub fn saturday() -> Record {
  turned_up(samples.blocked, east: "00 22 33 60", north: "41 42", west: "53")
}

// A whole hand, with the deal that South never gets to see.
pub data Game { owners: Map<Tile, Seat>, moves: List<Move>, positions: List<Position> }

pub fn Game.record(self) -> Record {
  Record {
    title: "",
    names: ["", "", "", ""],
    dealt: @positions[0].hand.sorted(),
    opener: @positions[0].to_move,
    moves: @moves,
  }
}

// What a seat really held after `step` moves.
pub fn Game.held_by(self, seat: Seat, step: Int) -> List<Tile> {
  full_set().filter(tile => {
    @owners.get(tile) == seat
      and not @moves[..step].any(it => it is :play(laid) and laid.tile() == tile)
  })
}

// The record, with the tiles that these seats really had left.
pub fn Game.turned_up(self, seats: [Seat] = others) -> Record {
  var record = @record()
  for seat in seats {
    left = @held_by(seat, @moves.size)
    if seat != :south and not left.is_empty() { record.turn_up(seat, left) }
  }

  record
}

// The hand as one of its players would enter it, from the tiles that they were really dealt.
pub fn Game.entered_by(self, player: Seat) -> Record {
  var (seat, opener) = (player, @positions[0].to_move)
  while seat != :south { (seat, opener) = (seat.next(), opener.next()) }

  Draft {
    picked: @held_by(player, 0),
    opener,
    moves: @moves.map(notation.write_move).join(" "),
  }.finish()
}

// Shuffles, deals and plays to the end. `lie_percent` of the turns are passes, true or not.
pub fn play_out(seed: u32, lie_percent: Int = 0) -> Game {
  var rng = random.new(seed), shuffled = full_set()
  rng.shuffle(edit shuffled)

  // A fair deal seldom has enough passes to count from, so half of these deal the low tiles first.
  if rng.below(2) == 0 {
    shuffled.sort_by(tile => tile.high)
    rng.shuffle(edit shuffled[..10 + rng.below(20)])
  }

  var owners = Map<Tile, Seat>()
  for at, tile in shuffled[..40] { owners[tile] = Seat.all[3 - at / 10] }

  var position = Position(shuffled[30..40], Seat.all[rng.below(4)])
  var game = Game { owners, moves: [], positions: [position] }
  while position.ending() is none {
    var plays = List<Move>()
    for tile, owner in owners {
      if owner != position.to_move { continue }
      plays.push(:play(Laid { inner: tile.high, outer: tile.low }))
      plays.push(:play(Laid { inner: tile.low, outer: tile.high }))
    }

    plays.retain(play => position.refusal(play) is none)
    lies = position.ends is not none and rng.below(100) < lie_percent
    move = if plays.is_empty() or lies { Move.pass } else { plays[rng.below(plays.size)] }
    position.make(move)
    game.moves.push(move)
    game.positions.push(position)
  }

  game
}

// With the nines in South's hand, East passes on everything from 4 up. That leaves East exactly the
// ten tiles from 0-0 to 3-3.
pub const east_is_cornered = "98 p 88 87  96 p 65 77  79 p 55 54  94 p"

// East's passes leave too few tiles from move 14, and West's do too at move 24. North's one pass,
// at move 23, has nothing to do with either.
pub const two_are_short = "98 p 87 p  96 p 65 p  79 p 54 p  93 p 38 p  49 p 86 p  92 p p p"

// North's passes leave too few tiles from move 10, until North contradicts two of them at move 14.
pub fn north_is_doubted() -> Record {
  Draft {
    picked: tiles("10 30 41 51 60 64 70 74 90 99"),
    opener: :east,
    moves: "95 p 92 51  p p 26 10  p p p 03  34 65",
  }.finish()
}

// North and West are short between them, until the last play leaves West short alone.
pub fn north_and_west_are_short() -> Record {
  Draft {
    picked: tiles("10 21 30 40 43 62 94 95 96 99"),
    opener: :east,
    moves: "60 p 64 p  p 47 78 03  33 p 36 62  85 p p p  56 24 p 49  67 p p p  77 p p 99  73 31",
  }.finish()
}

// The first 43 moves of "El tranque del sábado", with Omara as South.
pub fn omaras_choice() -> Record {
  Draft {
    picked: tiles("10 20 51 53 54 61 71 73 87 95"),
    opener: :east,
    moves: samples.blocked.moves[..43].map(notation.write_move).join(" "),
  }.finish()
}

// South has the ten lowest tiles, and the others pass on low numbers, which leaves them heavy
// hands.
pub fn others_are_heavy() -> Record {
  Draft { picked: tiles("00 10 11 20 21 22 30 31 32 33"), moves: "01 p p p  12 p" }.finish()
}
