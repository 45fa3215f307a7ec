// The four seats, and the places that a tile can be dealt to.

pub const tiles_each = 10
pub const tiles_asleep = 15

// The seats are in the order of play, which in Cuba goes to the right. The rules always see a hand
// from South, whose partner is North. To see it from another seat, the table is rotated.
pub type Seat = south | east | north | west

// The three seats whose tiles South can't see.
pub const others: List<Seat> = [:east, :north, :west]

pub fn Seat.next(self) -> Seat {
  claim Int(result) == (Int(self) + 1) % 4

  match self {
    :south => :east
    :east => :north
    :north => :west
    :west => :south
  }
}

pub fn Seat.partner(self) -> Seat { @next().next() }

// Where this player sits once the table has been rotated to put `viewer` in the south.
pub fn Seat.seen_from(self, viewer: Seat) -> Seat {
  claim (Int(viewer) + Int(result)) % 4 == Int(self)

  Seat.all[(Int(self) + 4 - Int(viewer)) % 4]
}

// Who is in this seat once the table has been rotated that way.
pub fn Seat.player_for(self, viewer: Seat) -> Seat {
  claim result.seen_from(viewer) == self

  Seat.all[(Int(self) + Int(viewer)) % 4]
}

expect Seat.all.map(seat => seat.next()) == [:east, :north, :west, :south]

// One of the four people, who stays the same whichever seat they're drawn in. The page uses this
// wherever it means a person, so that a Seat from a position or a chart can't be taken for one.
pub data Player { real_seat: Seat }

// `seat` has to come from the hand as it was written down, and not as another player saw it.
pub fn Player.really_at(seat: Seat) -> Player { Player { real_seat: seat } }

pub const all_players: List<Player> = Seat.all.map(Player.really_at)

// Where a tile that South can't see may be. The fifteen that nobody drew are said to be asleep.
pub table Holder | seat: Seat? {
  east           | Seat.east
  north          | Seat.north
  west           | Seat.west
  asleep         | none
}
