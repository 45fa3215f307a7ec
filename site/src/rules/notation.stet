// Moves and tiles as people type them, such as "9-9 9-5 pass 53".
import ./laws { are_legal, is_after }
import ./position { Ends, Laid, Move, Position, Refusal }
import ./tile { Pips, Tile, full_set }

pub type Misread =
  | unreadable(word: Text)
  | refused(number: Int, word: Text, refusal: Refusal)
  // The tile fits neither end, but would if the move numbered `earlier` had been laid as `flipped`.
  | other_end(number: Int, word: Text, earlier: Int, flipped: Laid)

const words_for_pass: List<Text> = ["p", "pass", "paso", "pasa"]

pub fn words(text: Str) -> List<Text> {
  text.replace(",", " ").words().list().map(word => word.utf8_lossy())
}

// Reads "9-5", "9/5" or "95".
pub fn read_laid(word: Str) -> Laid? {
  match word.bytes {
    [a, b] | [a, '-' | '/', b] => Laid { inner: try read_pips(a), outer: try read_pips(b) }
    else => none
  }
}

fn read_pips(digit: u8) -> Pips? { Pips.of(try digit.to_digit(10)) }

pub fn read_move(word: Str) -> Move? {
  if words_for_pass.has(word.lower_ascii()) { :pass } else { :play(try read_laid(word)) }
}

pub fn write_move(move: Move) -> Text {
  match move {
    :pass => "pass"
    :play(laid) => laid.name()
  }
}

// Reads moves that follow on from a position. If one of them is wrong, none is returned.
pub fn read_moves(text: Str, from: Position) -> List<Move> fails Misread {
  // A hand that's read from its start has only legal moves.
  claim if succeeds and from.turns.is_empty() { are_legal(from.hand, from.to_move, result) }

  // Each word gives one move, in order. It's what the word says, or that tile the other way round.
  claim if succeeds { are_read_from(words(text), result) }

  var position = copy from, moves = List<Move>()
  for word in words(text) {
    invariant if from.turns.is_empty() {
      is_after(position, from.hand, from.to_move, moves)
        and are_legal(from.hand, from.to_move, moves)
    }

    move = flipped_to_fit(read_move(word) else fail Misread.unreadable(word), position)
    proof if from.turns.is_empty() {
      laws.only_illegal_moves_are_refused(position, from.hand, from.to_move, moves, move)
    }

    position.make(move) catch refusal { fail explain(refusal, word, move, position) }
    moves.push(move)
  }

  moves
}

fn explain(refusal: Refusal, word: Str, move: Move, position: Position) -> Misread {
  number = position.turns.size + 1

  // A tile that fitted both ends leaves its outer number on both. Flipped, it would have left
  // its inner one.
  if refusal == :does_not_fit
      and move is :play(refused)
      and position.turns.find_last_where(turn => turn.act is :played(_)) is some(at)
      and position.turns[at].act is :played(last)
      and position.ends == Ends { left: last.outer, right: last.outer }
      and refused.tile().has(last.inner) {
    return :other_end(number, word, at + 1, Laid { inner: last.outer, outer: last.inner })
  }

  :refused(number, word, refusal)
}

pub spec fn are_read_from(typed: [Text], moves: [Move]) -> Bool {
  moves.size == typed.size and every at in 0..moves.size {
    match moves[at] {
      :pass => read_move(typed[at]) == some(:pass)
      :play(laid) => read_move(typed[at]) is some(:play(written)) and written.tile() == laid.tile()
    }
  }
}

// A tile can be typed either way round. If it fits both ends, its first number touches the line.
fn flipped_to_fit(move: Move, position: Position) -> Move {
  if move is :play(laid) and position.ends is some(ends) and not ends.has(laid.inner) {
    return :play(Laid { inner: laid.outer, outer: laid.inner })
  }

  move
}

// The tiles that a text names, in its order. Any other word is passed over.
fn named_tiles(text: Str) -> List<Tile> { words(text).filter_map(word => read_laid(word)?.tile()) }

pub data NotATile { word: Text }

pub fn read_tiles(text: Str) -> List<Tile> fails NotATile {
  if words(text).first_where(word => read_laid(word) is none) is some(word) {
    fail NotATile { word }
  }

  named_tiles(text)
}

pub fn write_tiles(tiles: [Tile]) -> Text { tiles.map(tile => tile.name()).join(" ") }

// Lists each tile that a text names once, whatever else is in it.
pub fn tiles_among(text: Str) -> List<Tile> {
  named = named_tiles(text)
  full_set().filter(tile => named.has(tile))
}

// Takes a tile out of a text, or else adds it.
pub fn toggle_tile(text: Str, tile: Tile) -> Text {
  var kept = words(text).filter(word => read_laid(word)?.tile() != tile)
  if kept.size == words(text).size { kept.push(tile.name()) }
  kept.join(" ")
}
