// Two tables of odds: who holds each number, and who could answer each of the viewer's plays.
import fields
import extra/data_table { Column }
import ../state/review
import ../rules/holding { pips_left_by }
import ../rules/odds { Odds }
import ../rules/position { Laid, ends_after }
import ../rules/seat { Seat, others }
import ../rules/tile { Pips, numbers }
import ../state/open_hand
import ../state/place
import ../state/players
import ../words { say }
import ./domino { Domino }
import ./meter { Meter }

// In both kinds of row, a seat's field is a percentage.
data NumberRow {
  pips: Pips,
  played: Int,
  in_hand: Int,
  hidden: Int,
  east: Int,
  north: Int,
  west: Int,
}

pub NumberRow is fields.Fields

data ChoiceRow {
  play: Text,
  laid: Laid,
  leaves: Text,
  pips_left: Int,
  east: Int,
  north: Int,
  west: Int,
}

pub ChoiceRow is fields.Fields

live seat_columns = others.map(seat => data_table.column(seat.name, players.name_shown_at(seat)))

fn percent_holding(odds: Odds, seat: Seat, wanted: [Pips]) -> Int {
  odds.lacks(seat, tile => wanted.any(pips => tile.has(pips))).opposite().percent()
}

fn number_row(odds: Odds, pips: Pips) -> NumberRow {
  NumberRow {
    pips,
    played: review.position.turns.count(turn => turn.tile()?.has(pips) == true),
    in_hand: review.position.hand.count(tile => tile.has(pips)),
    hidden: review.position.hidden.count(tile => tile.has(pips)),
    east: percent_holding(odds, :east, [pips]),
    north: percent_holding(odds, :north, [pips]),
    west: percent_holding(odds, :west, [pips]),
  }
}

pub view Numbers() {
  live rows = review.odds.map(odds => numbers.map(pips => number_row(odds, pips))) else []
  live count_columns: List<Column> = [
    data_table.column("pips", say(:number), sortable: false),
    data_table.column("played", say(:on_table), sortable: false),
    data_table.column("in_hand", players.name(place.viewer), sortable: false),
    data_table.column("hidden", say(:hidden), sortable: false),
  ]
  live table = data_table.table(@rows, row => "{row.pips}", @count_columns + @seat_columns)

  <div class="numbers stack">
    <data_table.Table table={@table} label={say(:by_number)} empty={say(:no_odds)} cards={false}>
      view cell(row, field) {
        <Figure field={field} text={@table.cell_text(row, field)}/>
      }
    </data_table.Table>
    <p class="fine-print">"{say(:about_numbers)} {say(:about_odds)}"</p>
  </div>
}

fn choice_row(odds: Odds, laid: Laid) -> ChoiceRow {
  ends = ends_after(review.position.ends, laid)
  open = [ends.left, ends.right].sorted()
  ChoiceRow {
    play: laid.name(),
    laid,
    leaves: "{open[0]} · {open[1]}",
    pips_left: pips_left_by(review.position, laid),
    east: percent_holding(odds, :east, open),
    north: percent_holding(odds, :north, open),
    west: percent_holding(odds, :west, open),
  }
}

pub view Choices() {
  live plays = if review.position.to_move == :south { review.position.plays() } else { [] }
  live rows = review.odds.map(odds => @plays.map(laid => choice_row(odds, laid))) else []
  live play_columns: List<Column> = [
    data_table.column("play", say(:choice), sortable: false),
    data_table.column("leaves", say(:leaves), sortable: false),
    data_table.column("pips_left", say(:pips_left), sortable: false),
  ]
  live table = data_table.table(@rows, row => row.play, @play_columns + @seat_columns)

  if @rows.is_empty() { return }
  <section class="panel choices">
    <h2>{say(:choices(players.name(place.viewer)))}</h2>
    <data_table.Table
      table={@table}
      label={say(:choices(players.name(place.viewer)))}
      cards={false}
    >
      view cell(row, field) {
        if field == "play" {
          <Choice laid={row.laid}/>
        } else {
          <Figure field={field} text={@table.cell_text(row, field)}/>
        }
      }
    </data_table.Table>
    <p class="fine-print">{say(:about_choices)}</p>
  </section>
}

view Choice(laid: Laid) {
  <span class="choice">
    <Domino left={laid.inner} right={laid.outer}/>
    if open_hand.record.moves.get(place.step) is some(:play(made))
        and review.position.is_same_play(made, laid) {
      <span class="badge">{say(:chosen)}</span>
    }
  </span>
}

view Figure(field: Str, text: Str) {
  if Seat.from_name(field) is some(seat) and text.to_int() is some(percent) {
    <div data-holder={players.color_key(players.shown_at(seat))}><Meter percent={percent}/></div>
  } else {
    <span class.pips={field == "pips"}>{text}</span>
  }
}
