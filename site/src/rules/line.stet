// Lays out the line of play. One arm runs right and winds downward, and the other runs left and
// winds upward. Half a tile is one unit square, and the opening tile is at the origin.
import ./position { Laid, Turn }
import ./tile { Pips }

pub const half_width = 9.0

// `at` is the turn that laid the tile. It's centered on x and y, and before it's rotated, its inner
// half is on the left.
pub data Placed { key at: Int, laid: Laid, x: F64, y: F64, degrees: Int }

type Lie = along | across | corner

data Arm {
  open: Pips,
  x: F64,
  y: F64 = 0.0,
  // 1 is right or down, and -1 is left or up.
  heading: F64,
  drift: F64,
  length: Int = 0,
  last_lie: Lie = :along,
}

pub fn lay_out(turns: [Turn]) -> List<Placed> {
  some(:played(first)) = turns.first()?.act else return []
  is_across = first.tile().is_double()
  reach = if is_across { 0.5 } else { 1.0 }
  var left = Arm { open: first.inner, x: -reach, heading: -1.0, drift: -1.0 }
  var right = Arm { open: first.outer, x: reach, heading: 1.0, drift: 1.0 }
  var line: List<Placed> = [
    Placed { at: 0, laid: first, x: 0.0, y: 0.0, degrees: if is_across { 90 } else { 0 } },
  ]
  for at in 1..turns.size {
    :played(laid) = turns[at].act else continue

    // When both ends show the same number, the tile goes on the shorter arm.
    goes_right =
      right.open == laid.inner and (left.open != laid.inner or right.length <= left.length)
    edit arm = if goes_right { right } else { left }
    line.push(arm.lay(at, laid))
  }

  line
}

fn Arm.lay(edit self, at: Int, laid: Laid) -> Placed {
  @open = laid.outer
  @length += 1

  // A double lies across the line, unless it would hit the corner before it.
  lie = if laid.tile().is_double() and @last_lie != :corner { Lie.across } else { Lie.along }
  span = if lie == :across { 1.0 } else { 2.0 }
  if @x * @heading + span > half_width { return @turn_corner(at, laid) }

  degrees = if lie == :across { 90 } else if @heading > 0.0 { 0 } else { 180 }
  placed = Placed { at, laid, x: @x + @heading * span / 2.0, y: @y, degrees }
  @x += @heading * span
  @last_lie = lie
  placed
}

// A corner tile hangs from the side of the last one, and the next row starts beyond it.
fn Arm.turn_corner(edit self, at: Int, laid: Laid) -> Placed {
  y = @y + @drift * if @last_lie == :across { 2.0 } else { 1.5 }
  placed = Placed {
    at,
    laid,
    x: @x - @heading / 2.0,
    y,
    degrees: if @drift > 0.0 { 90 } else { 270 },
  }

  @y = y + @drift * 1.5
  @heading = -@heading
  @last_lie = :corner
  placed
}
