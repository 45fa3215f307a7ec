// Tells what the latest move revealed, and raises any flag on it.
import icons { Icon }
import locale
import ../phrases
import ../state/review
import ../rules/news { News }
import ../rules/passes
import ../rules/position { Turn }
import ../rules/tile { Tile }
import ../state/changes
import ../state/open_hand
import ../state/place
import ../state/players
import ../words { say }
import ./badges { HolderBadge }
import ./domino { Domino }

pub view Story() {
  <section class="panel story" aria-live="polite">
    if review.position.turns.last() is some(turn) {
      <header>
        <h2>{say(:move_label(place.step, phrases.describe(turn)))}</h2>
        if turn.tile() is some(tile) and not open_hand.record.disputes.has(tile) {
          <button class="ghost small" on.click={dispute(tile)}>
            <Icon name={icons.message_circle_question}/>{say(:dispute)}
          </button>
        }
      </header>
      <Flags at={place.step - 1}/>
      <p>{lesson(turn)}</p>
      <Deductions news={review.news}/>
    } else {
      <h2>{say(:the_deal)}</h2>
      <p>{say(:deal_story(players.name(place.viewer)))}</p>
    }
    match review.position.ending() {
      some(:went_out(seat)) => <p><b>{say(:went_out(players.name_shown_at(seat)))}</b></p>
      some(:blocked) => <p><b>{say(:blocked)}</b></p>
      none => {}
    }
  </section>
}

fn dispute(tile: Tile) {
  changes.note_dispute(tile, "")
  place.go_to(place.step - 1)
}

fn lesson(turn: Turn) -> Text {
  name = players.name_shown_at(turn.seat)
  if turn.seat == :south { return say(:own_move(name)) }
  tile = turn.tile() else return say(:pass_crosses(name, review.news.crossed_by_pass.size))
  if review.previous_chart.certain_holder(tile)?.seat == turn.seat { return say(:was_known(name)) }
  say(:was_open(phrases.any_of(review.previous_chart.holders(tile))))
}

view Deductions(news: News) {
  if not news.reopened.is_empty() { <p>{say(:reopened(news.reopened.size))}</p> }
  for at, tally in news.tallies key at { <p>"{phrases.explain(tally)} {say(:counted)}"</p> }
  for holder, tiles in news.settled {
    <div class="settled">
      <HolderBadge holder={holder}/>
      <b>{say(:settled(players.holder_name(holder)))}</b>
      for tile in tiles key tile.name() { <Domino left={tile.high} right={tile.low}/> }
    </div>
  }
}

view Flags(at: Int) {
  turns = review.last_position.turns

  for pass in passes.passes_contradicted_by(turns, at) {
    <Flag text={say(:contradicts(pass + 1, phrases.describe(turns[pass])))} others={[pass]}/>
  }
  for play in passes.plays_contradicting(turns, at) {
    <Flag text={say(:contradicted(play + 1, phrases.describe(turns[play])))} others={[play]}/>
  }

  playable = passes.withheld(open_hand.showdown, at).map(tile => tile.name())

  if not playable.is_empty() {
    <Flag
      text={say(
        :withheld(
          players.name_shown_at(turns[at].seat),
          locale.list(playable, list_type: :disjunction),
        )
      )}
    />
  }
  for index, tally in review.chart.shortfalls() key index {
    doubted = review.chart.doubted_passes().filter(pass => tally.group.made(pass))
    <Flag
      text={say(:shortfall(phrases.members(tally.group), tally.held, tally.candidates))}
      others={doubted.map(pass => pass.at)}
    />
  }
}

view Flag(text: Str, others: [Int] = []) {
  <div class="flag">
    <Icon name={icons.flag}/>
    <div>
      <span>{text}</span>
      for at in others {
        " "
        <button class="link" on.click={place.go_to(at + 1)}>{say(:go_to_move(at + 1))}</button>
      }
    </div>
  </div>
}
