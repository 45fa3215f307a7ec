// The double-nine set.

pub type Pips = Int where 0 <= it <= 9

pub const numbers: List<Pips> = [0, 1, 2, 3, 4, 5, 6, 7, 8, 9]

// The higher half comes first, so each of the fifty-five tiles can be written in only one way.
pub data Tile { high: Pips, low: Pips } where low <= high

pub Tile is Ordered

pub fn Tile.new(a: Pips, b: Pips) -> Tile { Tile { high: max(a, b), low: min(a, b) } }

pub fn Tile.has(self, pips: Pips) -> Bool { @high == pips or @low == pips }

pub fn Tile.is_double(self) -> Bool { @high == @low }

pub fn Tile.points(self) -> Int { @high + @low }

pub fn Tile.name(self) -> Text { "{@high}-{@low}" }

pub fn pips_in(tiles: [Tile]) -> Int { tiles.sum(tile => tile.points()) }

// Lists the set from 0-0, 1-0 and 1-1 up to 9-9.
pub fn full_set() -> List<Tile> {
  claim result.size == 55
  claim every tile: Tile { result.count(it => it == tile) == 1 }

  var tiles = List<Tile>()
  for high in 0..10 {
    invariant 2 * tiles.size == high * (high + 1)

    for low in 0..high + 1 {
      invariant every tile: Tile {
        tiles.count(it => it == tile)
          == Int(tile.high < high or (tile.high == high and tile.low < low))
      }

      tiles.push(Tile { high, low })
    }
  }

  tiles
}

expect Tile(3, 7) == Tile(7, 3)
expect full_set()[..4].map(tile => tile.name()) == ["0-0", "1-0", "1-1", "2-0"]
expect full_set().sum(tile => tile.points()) == 495
