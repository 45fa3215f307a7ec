// What each player had left and who won, which show at a hand's last step.
import fields
import icons { Icon }
import locale
import extra/data_table { Column }
import ../state/review
import ../rules/notation
import ../rules/seat { Player, Seat, all_players }
import ../rules/showdown { Outcome }
import ../state/changes
import ../state/open_hand
import ../state/place
import ../state/players
import ../words { say }
import ./badges { PlayerBadge }
import ./domino { Domino }
import ./tool { Tool }
import ./turn_up

data PlayerRow { player: Player, pips: Int? }
pub PlayerRow is fields.Fields

pub view Result() {
  live outcome = open_hand.showdown.outcome()
  live rows = all_players.map(player => PlayerRow {
    player,
    pips: @outcome.map(it => it.pips[Int(player.real_seat)]),
  })

  live columns: List<Column> = [
    data_table.column("player.real_seat", say(:player), sortable: false),
    data_table.column("tiles", say(:tiles), sortable: false, has_data: false),
    data_table.column("pips", say(:pips), sortable: false, hidden: @outcome is none),
  ]
  live table = data_table.table(@rows, row => row.player.real_seat.name, @columns)

  if place.step < place.last_step { return }
  for seat in open_hand.record.misfits() { <Misfit player={Player.really_at(seat)}/> }
  if review.last_position.ending() is none { return }
  <section class="panel result" id="result" tabindex="-1">
    <h2>{say(:tiles_left)}</h2>
    <p role="status" class.scored={@outcome is not none}>{verdict(@outcome)}</p>
    <data_table.Table table={@table} label={say(:tiles_left)} cards={false}>
      view cell(row, field) {
        if field == "player.real_seat" {
          <span class="who">
            <PlayerBadge player={row.player}/><b>{players.name(row.player)}</b>
          </span>
        } else if field == "tiles" {
          <Tiles player={row.player}/>
        } else {
          <b class="pips">{@table.cell_text(row, field)}</b>
        }
      }
    </data_table.Table>
  </section>
}

fn verdict(known: Outcome?) -> Text {
  outcome = known else return say(:missing_tiles(names(open_hand.showdown.missing())))
  win = outcome.win else return say(:nobody_scores)
  winners = Seat.all.filter(seat => seat == win.winner or seat == win.winner.partner())
  say(:winners(names(winners), win.points))
}

fn names(real_seats: [Seat]) -> Text {
  locale.list(real_seats.map(seat => players.name(Player.really_at(seat))))
}

view Tiles(player: Player) {
  live name = players.name(player)

  <div class="left" data-holder={players.color_key(player)}>
    if open_hand.showdown.left_with(player.real_seat) is some(tiles) {
      if tiles.is_empty() { <span class="muted">{say(:no_tiles_left)}</span> }
      for tile in tiles.sorted() key tile.name() { <Domino left={tile.high} right={tile.low}/> }
    } else {
      <button
        class="small"
        aria-label={say(:turn_up_for(@name))}
        on.click={turn_up.open_form(player)}
      >
        {say(:turn_up)}
      </button>
    }
    if open_hand.showdown.turned_up.has(player.real_seat) {
      <span class="tools">
        <Tool label={say(:correct_for(@name))} on.use={turn_up.open_form(player)}>
          <Icon name={icons.pencil}/>
        </Tool>
        <Tool label={say(:clear_for(@name))} on.use={changes.clear_tiles(player)}>
          <Icon name={icons.eraser}/>
        </Tool>
      </span>
    }
  </div>
}

// Only damage to the browser's storage leaves a hand with tiles that don't fit.
view Misfit(player: Player) {
  name = players.name(player)
  tiles = open_hand.record.turned_up.get(player.real_seat) else return

  <p class="danger misfit" role="alert">
    "{say(:saved_misfit(name, notation.write_tiles(tiles)))} "
    <button class="link" aria-label={say(:clear_for(name))} on.click={changes.clear_tiles(player)}>
      {say(:clear)}
    </button>
  </p>
}
