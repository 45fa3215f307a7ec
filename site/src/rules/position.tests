import ./games { play_out }

// South holds every nine.
fn nines(opener: Seat) -> Position { Position(full_set()[45..], opener) }

fn play(inner: Pips, outer: Pips) -> Move { :play(Laid { inner, outer }) }

test "play goes to the right, and each tile changes the end that it's laid on" {
  var position = nines(:west)
  for move in [play(3, 5), play(3, 9), play(5, 1), :pass] { position.make(move) }

  expect position.turns.map(turn => turn.seat) == [:west, :south, :east, :north]
  expect position.turns[3].act == :passed(Ends { left: 9, right: 1 })
  expect Seat.all.map(seat => position.tiles_left(seat)) == [9, 9, 10, 9]
  expect position.hidden.size == 43
}

test "a move that can't have happened is refused" {
  var position = nines(:south)
  expect position.refusal(:pass) == :opening_pass
  expect position.refusal(play(5, 5)) == :not_in_hand

  position.make(play(9, 5))
  expect position.refusal(play(5, 9)) == :already_played
  expect position.refusal(play(9, 1)) == :in_hand
  expect position.refusal(play(4, 1)) == :does_not_fit
  expect position.refusal(play(1, 5)) == :does_not_fit
  expect position.refusal(play(5, 1)) is none
}

test "a tile that fits both ends gives two plays, and a double gives one" {
  var position = nines(:south)
  expect position.plays().size == 10

  for move in [play(9, 5), play(5, 3), :pass, :pass] { position.make(move) }
  expect position.plays().filter(laid => laid.inner == 3) == [Laid { inner: 3, outer: 9 }]
  expect position.plays().count(laid => laid.inner == 9) == 9
}

test "four passes in a row block the hand" {
  var position = nines(:south)
  for move in [play(9, 5), :pass, :pass, :pass] { position.make(move) }
  expect position.ending() is none

  position.make(:pass)
  expect position.ending() == :blocked
  expect position.refusal(play(5, 1)) == :hand_is_over
}

test "the hand ends when a seat lays its tenth tile" {
  var position = nines(:east)
  path: [Pips; 11] = [0, 0, 1, 1, 2, 2, 3, 3, 4, 4, 5]
  for at in 0..10 {
    expect position.ending() is none
    while position.to_move != :east { position.make(:pass) }
    position.make(play(path[at], path[at + 1]))
  }

  expect position.ending() == :went_out(:east)
  expect position.refusal(:pass) == :hand_is_over
}

test "each play that's made is the same as exactly one of those that were listed" (seed: u32) {
  game = play_out(seed)
  for at, move in game.moves {
    :play(made) = move else continue
    before = game.positions[at]
    expect before.plays().filter(laid => before.is_same_play(made, laid)).map(laid => laid.tile())
      == [made.tile()]
  }
}
