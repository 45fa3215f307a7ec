// Puts the rules' values into words, with the players' names.
import locale
import ./rules/chart { Group, Tally }
import ./rules/notation { Misread }
import ./rules/position { Refusal, Turn }
import ./rules/record { Record }
import ./rules/seat { Holder, Player }
import ./rules/showdown { Misfit, RealHolder }
import ./state/players
import ./words { Say, say }

pub fn title_of(record: Record) -> Text {
  if record.title.is_blank() { say(:untitled) } else { record.title }
}

pub fn describe(turn: Turn) -> Text {
  name = players.name_shown_at(turn.seat)
  say(match turn.act {
    :played(laid) => :plays(name, laid.name())
    :passed(ends) if ends.left == ends.right => :passes_one(name, ends.left)
    :passed(ends) => :passes(name, min(ends.left, ends.right), max(ends.left, ends.right))
  })
}

pub fn any_of(holders: [Holder]) -> Text {
  locale.list(holders.map(holder => players.holder_name(holder)), list_type: :disjunction)
}

pub fn all_of(holders: [Holder]) -> Text {
  locale.list(holders.map(holder => players.holder_name(holder)))
}

pub fn members(group: Group) -> Text { all_of(Holder.all.filter(holder => group.has(holder))) }

pub fn explain(tally: Tally) -> Text {
  say(:tally(members(tally.group), Holder.all.count(it => tally.group.has(it)), tally.held))
}

pub fn complaint(misread: Misread) -> Text {
  match misread {
    :unreadable(word) => say(:unreadable(word))
    :refused(number, word, refusal) => say(:refused(number, word, say(reason(refusal))))
    :other_end(number, word, earlier, flipped) => say(:refused(number, word, say(:does_not_fit)))
      + " "
      + say(:other_end(earlier, "{flipped.inner}{flipped.outer}", flipped.inner))
  }
}

pub fn reveal_holder(real: RealHolder) -> Text {
  say(match real {
    :player(seat) => :really_held(players.name(Player.really_at(seat)))
    :asleep => :really_asleep
    :not_known => :really_unknown
  })
}

pub fn objection(misfit: Misfit, player: Player) -> Text {
  name = players.name(player)
  say(match misfit {
    :not_over => :not_over
    :already_known => :already_known(name)
    :played(tile) => :was_played(tile.name())
    :souths(tile) => :is_souths(tile.name(), players.name(Player.really_at(:south)))
    :repeated(tile) => :given_twice(tile.name())
    :given_to(tile, other) => :given_to(tile.name(), players.name(Player.really_at(other)))
    :wrong_count(given, left) => :wrong_count(name, left, given)
  })
}

table reason(refusal: Refusal) -> Say {
  :hand_is_over   => :hand_is_over
  :opening_pass   => :opening_pass
  :already_played => :already_played
  :not_in_hand    => :not_in_hand
  :in_hand        => :in_hand
  :does_not_fit   => :does_not_fit
}
