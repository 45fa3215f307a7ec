// Two made-up hands, so that there's something to look at on a first visit.
import ./notation
import ./position { Position }
import ./record { Record }
import ./tile { Tile }

// Chucho passes so often that his whole hand can be counted, well before the game is blocked.
pub const blocked = Record {
  ..sample(
    "El tranque del sábado",
    ["Caridad", "Chucho", "Ibrahim", "Omara"],
    "30 32 40 44 55 66 82 94 97 99",
    """
      99 91 11 17  94 p 77 45  55 p 70 01  p p 58 87  79 p 90 16  66 68 80 02
      28 88 p p  04 83 43 37  32 26 p p  p 63 31 15  p p p 59  p p p p
      """,
  ),
  disputes: Map.of([Tile(8, 2)], tile => (tile, "¿Y por qué no el 0-4?")),
}

// Lázaro passes on sevens and eights, and twenty moves later lays the double eight.
pub const false_pass = sample(
  "El pase de Lázaro",
  ["Yamilé", "Eliades", "Celia", "Lázaro"],
  "11 33 41 61 65 81 82 83 95 99",
  """
    99 94 46 98  61 p 17 p  81 75 p 55  11 54 47 19  95 79 90 00  56 62 06 66
    28 p 67 88  83 35 77 78  p 50 84 44  41 04 42 25  p p p 10
    """,
)

fn sample(title: Str, names: [Text; 4], tiles: Str, moves: Str) -> Record {
  dealt = notation.read_tiles(tiles) catch _ { panic("a sample is wrong") }
  made = notation.read_moves(moves, Position(dealt, :south)) catch _ { panic("a sample is wrong") }
  Record { title, names, dealt, opener: :south, moves: made }
}
