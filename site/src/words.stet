// Everything that the page says.
import messages
import ./rules/seat { Seat }

pub table Say                               | text: Literal? {
  title                                     | `Who Held That Domino`
  tagline                                   | `Replay a hand from one seat, and see what each play and pass gave away.`

  // The seats
  seat_name(seat: Seat)                     | `{seat, select, south {South} east {East} north {North} other {West}}`
  seat_letter(seat: Seat)                   | `{seat, select, south {S} east {E} north {N} other {W}}`
  asleep                                    | `Asleep`

  // Rewinding
  to_start                                  | `Back to the deal`
  step_back                                 | `Previous move`
  step_forward                              | `Next move`
  to_end                                    | `Last move`
  autoplay                                  | `Replay`
  pause                                     | `Pause`
  move_slider                               | `Move`

  // The chart
  chart                                     | `Who could hold it`
  ledger                                    | `Where the 55 tiles are`
  on_table                                  | `Played`
  cell_played(tile: Text, name: Text)       | `{tile}: played by {name}`
  crosses_in_doubt(count: Int, names: Text) | `{count, plural, one {The cross for {names} is} other {The crosses for {names} are}} in doubt.`

  // The table
  the_table                                 | `The table`
  line_of_play                              | `The line of play`
  open_ends(left: Int, right: Int)          | `Open: {left} and {right}`
  opens(name: Text)                         | `{name} opens`
  lacks(numbers: Text)                      | `Passed on {numbers}`
  tile_count(count: Int)                    | `{count, plural, one {# tile} other {# tiles}}`

  // The pips in each hand, as they're shown and as they're read aloud
  pip_count(pips: Int)                      | `{pips, plural, one {# pip} other {# pips}}`
  pip_range(fewest: Int, most: Int, average: Int) | `{fewest}–{most}, about {average, plural, one {# pip} other {# pips}}`
  pips_not_known                            | `Pips not known`
  holds_pips(name: Text, pips: Int)         | `{name} holds {pips, plural, one {# pip} other {# pips}}`
  holds_range(name: Text, fewest: Int, most: Int, average: Int) | `{name} holds from {fewest} to {most} pips, about {average}`
  holds_not_known(name: Text)               | `{name}'s pips aren't known, since the passes can't all be true`

  // The list of moves
  moves                                     | `Plays and passes`
  pass_short                                | `pass`
  move_label(number: Int, what: Text)       | `Move {number}: {what}`
  doubted                                   | `in doubt`
  flagged                                   | `flagged`

  // What a move revealed
  the_deal                                  | `The deal`
  deal_story(name: Text)                    | `{name} can see ten tiles. Each of the other 45 could be in any of the three other hands, or among the 15 that nobody drew, which are asleep.`
  plays(name: Text, tile: Text)             | `{name} plays {tile}`
  passes(name: Text, left: Int, right: Int) | `{name} passes on {left} and {right}`
  passes_one(name: Text, pips: Int)         | `{name} passes on {pips}`
  own_move(name: Text)                      | `This tells {name} nothing new, though the rest of the table is watching.`
  pass_crosses(name: Text, count: Int)      | `{count, plural, =0 {That crosses off nothing new.} one {That crosses {name} off # hidden tile.} other {That crosses {name} off # hidden tiles.}}`
  was_known(name: Text)                     | `It was already certain that {name} had it.`
  was_open(holders: Text)                   | `Until now, the chart allowed {holders}.`
  tally(names: Text, hands: Int, held: Int) | `{hands, plural, one {{names} holds} other {Between them, {names} hold}} {held, plural, one {# tile, and the passes leave only one that it can be.} other {# tiles, and the passes leave only # that those can be.}}`
  counted                                   | `So nobody else has any of those, and none is asleep.`
  settled(name: Text)                       | `Now certain, {name}:`
  reopened(count: Int)                      | `{count, plural, one {# tile gets} other {# tiles get}} a possible holder back.`
  went_out(name: Text)                      | `{name} is out of tiles, and the hand is over.`
  blocked                                   | `Four passes in a row: the hand is blocked.`

  // Flags
  contradicts(number: Int, what: Text)      | `This play contradicts move {number}, where {what}. From here on, that pass is no longer evidence.`
  contradicted(number: Int, what: Text)     | `This pass is contradicted at move {number}, where {what}. The chart doesn't use that until it happens.`
  withheld(name: Text, tiles: Text)         | `{name} could have played {tiles}.`
  shortfall(names: Text, held: Int, candidates: Int) | `These passes can't all be true: {names} must hold {held, plural, one {# tile} other {# tiles}}, but the passes leave {candidates} to choose from. Until that's cleared up, the chart shows only the passes, with no counting and no odds.`
  go_to_move(number: Int)                   | `Go to move {number}`

  // One tile
  who_held(tile: Text)                      | `Who held the {tile}?`
  how_to_read                               | `Reading the chart`
  key_possible(name: Text)                  | `{name} could hold the tile.`
  key_crossed(name: Text)                   | `The evidence so far rules {name} out.`
  key_doubted                               | `This cross rests on a pass that's in doubt, so it may be wrong.`
  key_asleep                                | `It could be asleep, among the 15 left out.`
  key_changed                               | `The latest move changed it.`
  pick_a_tile                               | `Pick any tile for its odds, and the reason for each cross.`
  close                                     | `Close`
  in_own_hand(name: Text)                   | `It's in {name}'s own hand.`
  played_at(name: Text, number: Int)        | `{name} played it at move {number}.`
  no_tiles_left                             | `Has no tiles left`
  possible                                  | `Possible`
  counted_out(names: Text, held: Int)       | `It takes this tile to make up the {held} held by {names}`
  about_odds                                | `Odds treat every deal that fits the evidence as equally likely. They don't guess at anyone's style.`

  // The odds by number, and the viewer's choices
  by_tile                                   | `Tile by tile`
  by_number                                 | `Number by number`
  number                                    | `No.`
  hidden                                    | `Hidden`
  about_numbers                             | `Ten tiles show each number. The bars give each player's chance of holding at least one.`
  no_odds                                   | `No deal fits these passes, so there are no odds to give.`
  choices(name: Text)                       | `What {name} could play next`
  choice                                    | `Play`
  leaves                                    | `Leaves`
  pips_left                                 | `Pips left`
  chosen                                    | `chosen`
  about_choices                             | `The bars give each player's chance of holding a number that the play leaves open.`

  // The notebook
  hands                                     | `Choose a hand`
  untitled                                  | `Untitled hand`
  delete_hand                               | `Delete this hand`
  delete_question(title: Text)              | `Delete “{title}”?`
  delete                                    | `Delete`
  cancel                                    | `Cancel`
  unreadable_notebook                       | `The hands that were saved in this browser couldn't be read.`
  hands_in_one_piece                        | `Any that could be picked out of the saved text are still listed.`
  unreadable_hands(count: Int)              | `{count, plural, one {One hand that was} other {# hands that were}} saved in this browser couldn't be read.`
  download_unread                           | `Download the saved text`
  unread_file                               | `unreadable-hands.txt`
  discard_unread                            | `Discard that text`
  discard_unread_question                   | `Discard the text that couldn't be read?`
  about_discarding                          | `It can't be brought back, so download it first if you may want it.`
  damaged_hand(number: Int)                 | `The replay stops early, because move {number} of this saved hand is damaged. Edit the hand to correct it.`
  out_of_date                               | `Another tab has changed this hand, so that wasn't done. Check the hand, and try again.`
  saved_apart                               | `Another tab has changed this hand, so yours was saved as a separate one.`

  // Setting up a hand
  new_hand                                  | `New hand`
  edit_hand                                 | `Edit this hand`
  hand_title                                | `Title`
  south_field                               | `South, whose view it is`
  east_field                                | `East, who plays next`
  north_field                               | `North, the partner`
  west_field                                | `West`
  opener                                    | `Who opened`
  dealt(count: Int)                         | `South's tiles: {count} of 10`
  moves_hint                                | `Type them in order, as in 99 95 p 53, where p is a pass. If a tile fits both ends, begin with the number that it was laid on. Or leave this empty, and tap them in at the table.`
  save                                      | `Save`
  discard_question                          | `Discard what you've entered?`
  discard                                   | `Discard`
  keep_editing                              | `Keep editing`

  // Mistakes
  too_few_tiles(missing: Int)               | `Pick {missing, plural, one {# more tile} other {# more tiles}}.`
  unreadable(word: Text)                    | `“{word}” isn't a move. Write a tile as 95 or 9-5, and a pass as p.`
  refused(number: Int, word: Text, reason: Text) | `Move {number} can't be “{word}”. {reason}`
  hand_is_over                              | `The hand is already over.`
  opening_pass                              | `The hand has to open with a tile.`
  already_played                            | `That tile has already been played.`
  not_in_hand                               | `It's South's turn, and South doesn't have that tile.`
  in_hand                                   | `That's one of South's tiles, and it isn't South's turn.`
  does_not_fit                              | `That tile fits neither open end.`
  other_end(number: Int, written: Text, pips: Int) | `It would if move {number} had gone on the other end. That move fitted both ends, and is written {written} if it went on the {pips}.`

  // Entering moves
  what_next(name: Text)                     | `What did {name} do?`
  pass                                      | `Pass`
  on_end(pips: Int)                         | `On {pips}`
  nothing_fits                              | `No tile could go here.`
  lay(tile: Text)                           | `Play {tile}`
  would_contradict                          | `This would contradict a pass`
  type_moves                                | `Or type moves, as in 95 p 53`
  add                                       | `Add`
  take_back                                 | `Take back the last move`
  go_on                                     | `Go on entering moves`

  // Disputes
  dispute                                   | `Dispute this play`
  disputes                                  | `Disputed:`
  disputed                                  | `disputed`
  before_move(number: Int, what: Text)      | `Before {number}: {what}`
  in_dispute(what: Text)                    | `In dispute: {what}`
  own_dispute(name: Text)                   | `That's the next move. The chart shows what {name} could have known before making it.`
  other_dispute(viewer: Text, name: Text)   | `That's the next move. The chart is still {viewer}'s view: {name} saw different tiles, but heard the same passes.`
  had_passed(pips: Int, names: Text)        | `It leaves {pips} open, after a pass on that number by {names}.`
  dispute_note                              | `What's the argument?`
  settle                                    | `Settled`
  settle_question                           | `Settle this dispute, and delete its note?`
  drop_notes_question(count: Int)           | `{count, plural, one {Delete this note along with its play?} other {Delete these notes along with their plays?}}`

  // Turning up the tiles
  clear_question(names: Text)               | `Clear the tiles turned up for {names}?`
  would_not_fit                             | `After this change, they wouldn't fit the hand.`
  clear                                     | `Clear`
  about_clearing                            | `They can't be brought back.`
  tiles_left                                | `The tiles left`
  player                                    | `Player`
  tiles                                     | `Tiles`
  missing_tiles(names: Text)                | `There's no result until the tiles of {names} are turned up.`
  turn_up                                   | `Turn up`
  turn_up_for(name: Text)                   | `Turn up {name}'s tiles`
  correct_for(name: Text)                   | `Correct {name}'s tiles`
  clear_for(name: Text)                     | `Clear {name}'s tiles`
  tiles_left_by(name: Text)                 | `What {name} had left`
  type_tiles                                | `Type the tiles, as in 53 4-1`
  tap_tiles(count: Int, wanted: Int)        | `Or tap them: {count} of {wanted}`
  about_set_apart                           | `The dark tiles were played, or are another player's.`
  replaces(tiles: Text)                     | `Saving replaces {tiles}.`
  not_a_tile(word: Text)                    | `“{word}” isn't a tile. Write one as 95 or 9-5.`
  not_over                                  | `The hand isn't over.`
  already_known(name: Text)                 | `{name}'s tiles are already known.`
  was_played(tile: Text)                    | `The {tile} was played.`
  is_souths(tile: Text, name: Text)         | `The {tile} is {name}'s.`
  given_twice(tile: Text)                   | `The {tile} is given twice.`
  given_to(tile: Text, name: Text)          | `The {tile} has already been given to {name}.`
  wrong_count(name: Text, left: Int, given: Int) | `{name} had {left, plural, one {# tile} other {# tiles}} left, not {given}.`
  saved_misfit(name: Text, tiles: Text)     | `The tiles saved for {name}, {tiles}, don't fit this hand, so they aren't used.`

  // The result
  pips                                      | `Pips`
  winners(names: Text, points: Int)         | `{names} win {points, plural, one {# point} other {# points}}.`
  nobody_scores                             | `Opponents tie for the fewest pips, so nobody scores.`

  // Changing seat
  seen_from                                 | `Seen from:`
  take_seat(name: Text)                     | `{name}'s seat`
  see_it_from(name: Text)                   | `See it from {name}'s seat`
  seat_needs_tiles(name: Text)              | `Seeing it from that seat needs {name}'s tiles, which are turned up once the hand is over.`
  turn_up_tiles                             | `Turn up the tiles`
  see_result                                | `See the result`

  // Who really held it
  show_real                                 | `Show who really held it`
  really_held(name: Text)                   | `Really {name}'s.`
  really_asleep                             | `Really asleep.`
  really_unknown                            | `Its real holder is not known.`
  tag_asleep                                | `asleep`
  tag_unknown                               | `not known`
  key_real                                  | `Who really held it. That's hindsight, and changes no cross or odds.`

  // Sharing
  share                                     | `Share this hand`
  share_link                                | `Link`
  about_link                                | `The whole hand is inside the link, with its names and notes. Nothing is uploaded.`
  copy_link                                 | `Copy`
  copied                                    | `Copied.`
  not_copied                                | `This browser wouldn't copy it. Select the link and copy it by hand.`
  bad_link                                  | `That link is damaged or cut short, so its hand couldn't be opened.`
}

pub Say is translated
