// A hand while it's being set up or corrected, which may not make sense yet.
import ./notation { Misread }
import ./position { Dealt, Position }
import ./record { Record }
import ./seat { Seat, tiles_each }
import ./tile { Tile }

pub data Draft {
  title: Text = "",
  names: [Text; 4] = ["", "", "", ""],
  picked: List<Tile> = [],
  opener: Seat = :south,
  moves: Text = "",
}

pub type Problem = too_few_tiles(missing: Int) | misread(Misread)

pub fn Draft.from(record: Record) -> Draft {
  Draft {
    title: record.title,
    names: record.names,
    picked: record.dealt,
    opener: record.opener,
    moves: record.moves.map(notation.write_move).chunks(4).map(round => round.join(" ")).join(", "),
  }
}

pub fn Draft.toggle(edit self, tile: Tile) {
  if @picked.has(tile) {
    @picked.retain(it => it != tile)
  } else if @picked.size < tiles_each {
    @picked.push(tile)
  }
}

pub fn Draft.finish(self) -> Record fails Problem {
  claim if succeeds {
    result.is_legal() and result.opener == @opener and is_permutation(result.dealt, @picked)
  }

  claim if succeeds { notation.are_read_from(notation.words(@moves), result.moves) }

  dealt = Dealt.of(@picked.sorted()) else fail Problem.too_few_tiles(tiles_each - @picked.size)
  moves = notation.read_moves(@moves, Position(dealt, @opener)) catch misread {
    fail Problem.misread(misread)
  }

  var names = copy @names
  for edit name in names { name = name.trim() }

  Record { title: @title.trim(), names, dealt, opener: @opener, moves }
}
