// Everything that the page says.
import messages
import ./rules/seat { Holder, Seat }

pub table Say                         | text: Literal? {
  title                               | `Who Held That Domino`
  tagline                             | `Replay a hand from one seat, and see what each play and pass gave away.`

  // The seats
  seat_name(seat: Seat)               | `{seat, select, south {South} east {East} north {North} other {West}}`
  seat_letter(seat: Seat)             | `{seat, select, south {S} east {E} north {N} other {W}}`
  asleep                              | `Asleep`

  // Rewinding
  to_start                            | `Back to the deal`
  step_back                           | `Previous move`
  step_forward                        | `Next move`
  to_end                              | `Last move`
  autoplay                            | `Replay`
  pause                               | `Pause`
  move_slider                         | `Move`

  // The chart
  chart                               | `Who could hold it`
  ledger                              | `Where the 55 tiles are`
  on_table                            | `Played`
  cell_played(tile: Text, name: Text) | `{tile}: played by {name}`

  // The table
  the_table                           | `The table`
  line_of_play                        | `The line of play`
  open_ends(left: Int, right: Int)    | `Open: {left} and {right}`
  opens(name: Text)                   | `{name} opens`
  lacks(numbers: Text)                | `No {numbers}`
  tile_count(count: Int)              | `{count, plural, one {# tile} other {# tiles}}`
}

pub Say is translated
