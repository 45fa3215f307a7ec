import ./games { play_out }

data Square { x: F64, y: F64, pips: Pips }

fn halves(placed: Placed) -> (Square, Square) {
  (dx, dy) = match placed.degrees {
    0 => (0.5, 0.0)
    90 => (0.0, 0.5)
    180 => (-0.5, 0.0)
    else => (0.0, -0.5)
  }

  inner = Square { x: placed.x - dx, y: placed.y - dy, pips: placed.laid.inner }
  (inner, Square { x: placed.x + dx, y: placed.y + dy, pips: placed.laid.outer })
}

fn overlap(a: Square, b: Square) -> Bool { (a.x - b.x).abs() < 1.0 and (a.y - b.y).abs() < 1.0 }

fn touch(a: Square, b: Square) -> Bool {
  (dx, dy) = ((a.x - b.x).abs(), (a.y - b.y).abs())
  max(dx, dy) == 1.0 and min(dx, dy) < 1.0
}

test "each tile is on the table, covers no other, and touches its own number" (seed: u32) {
  turns = play_out(seed).positions.last()?.turns else panic("a game has positions")
  var squares = List<Square>()
  for placed in lay_out(turns) {
    (inner, outer) = halves(placed)
    expect squares.is_empty() or squares.any(it => touch(it, inner) and it.pips == inner.pips)
    for half in [inner, outer] {
      expect half.x.abs() + 0.5 <= half_width and not squares.any(it => overlap(it, half))
      squares.push(half)
    }
  }

  expect squares.size == 2 * turns.count(turn => turn.tile() is not none)
}
