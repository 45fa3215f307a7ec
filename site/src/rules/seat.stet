// The four seats, and the places that a tile can be dealt to.

pub const tiles_each = 10
pub const tiles_asleep = 15

// The seats are in the order of play, which in Cuba goes to the right. The hand is always seen from
// South, whose partner is North.
pub type Seat = south | east | north | west

// The three seats whose tiles South can't see.
pub const others: List<Seat> = [:east, :north, :west]

pub fn Seat.next(self) -> Seat {
  claim Int(result) == (Int(self) + 1) % 4

  match self {
    :south => :east
    :east => :north
    :north => :west
    :west => :south
  }
}

pub fn Seat.partner(self) -> Seat { @next().next() }

expect Seat.all.map(seat => seat.next()) == [:east, :north, :west, :south]

// Where a tile that South can't see may be. The fifteen that nobody drew are said to be asleep.
pub table Holder | seat: Seat? {
  east           | Seat.east
  north          | Seat.north
  west           | Seat.west
  asleep         | none
}
