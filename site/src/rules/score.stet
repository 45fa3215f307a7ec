// Who won a hand, and by how much.
import ./position { Ending }
import ./seat { Seat }

// `winner` is either partner of the side that won.
pub data Win { winner: Seat, points: Int }

// `pips` has what each seat was left with, in the order of the seats. Nobody may have won.
pub fn score(ending: Ending, pips: [Int; 4]) -> Win? {
  // A side wins by going out, or by having a player with fewer pips than each of their opponents.
  claim every seat: Seat {
    (result is some(win) and are_allies(win.winner, seat)) == match ending {
      :went_out(out) => are_allies(out, seat)
      :blocked => any ally: Seat {
        are_allies(ally, seat) and every rival: Seat {
          are_allies(rival, seat) or pips[Int(ally)] < pips[Int(rival)]
        }
      }
    }
  }

  // The winners score both opponents' pips, and none of their own.
  claim if result is some(win) {
    win.points == if are_allies(win.winner, :south) { pips[1] + pips[3] } else { pips[0] + pips[2] }
  }

  winner = match ending {
    :went_out(seat) => seat
    :blocked => try side_with_fewest(pips)
  }

  Win { winner, points: pips[Int(winner.next())] + pips[Int(winner.next().partner())] }
}

spec fn are_allies(one: Seat, other: Seat) -> Bool { Int(one) % 2 == Int(other) % 2 }

fn side_with_fewest(pips: [Int; 4]) -> Seat? {
  (souths, easts) = (min(pips[0], pips[2]), min(pips[1], pips[3]))
  if souths == easts { return none }
  if souths < easts { :south } else { :east }
}

expect score(:blocked, [11, 16, 11, 8]) == Win { winner: :east, points: 22 }
expect score(:blocked, [11, 16, 8, 8]) is none
expect score(:blocked, [5, 6, 5, 7]) == Win { winner: :south, points: 13 }
expect score(:blocked, [5, 5, 5, 70]) is none

// South is left with the double blank, but didn't go out.
expect score(:went_out(:west), [0, 40, 3, 0]) == Win { winner: :west, points: 3 }
