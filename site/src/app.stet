import locale
import site
import widgets/dialog
import widgets/shortcuts
import widgets/tabs
import widgets/toasts
import widgets/tooltips
import ./rules/bookmark { Lens }
import ./rules/notebook { Notebook }
import ./rules/record { Record }
import ./state/address
import ./state/changes
import ./state/place
import ./views/board { Board }
import ./views/chances { Choices, Numbers }
import ./views/chart { TileChart }
import ./views/disputes { Dispute, DisputeList }
import ./views/entry { MoveEntry }
import ./views/ledger { Ledger }
import ./views/result { Result }
import ./views/sheet { Sheet }
import ./views/story { Story }
import ./views/toolbar { Toolbar }
import ./views/transport { Transport }
import ./views/turn_up { TurnUpDialog }
import ./views/unread { UnreadNotice }
import ./views/viewers { Viewers }
import ./words { say }

const config = site.Config { base: "./" }

// No handler saves a hand without one of its notes, unless someone was shown that note and agreed.
claim before Notebook.put(_, _, saved, made_from) {
  if made_from is some(before_change) {
    every tile, note in before_change.disputes {
      note.is_blank()
        or saved.disputes.has(tile)
        or any changes.may_drop(shown, _) returned true { shown.has(note) }
    }
  }
}

// The same goes for a player's turned-up tiles, unless their own form has put others in their
// place.
claim before Notebook.put(_, _, saved, made_from) {
  if made_from is some(before_change) {
    every seat, tiles in before_change.turned_up {
      saved.turned_up.get(seat) == tiles
        or any changes.may_clear(shown, _) returned true { shown.get(seat) == tiles }
        or (saved.turned_up.has(seat)
          and any Record.turn_up(_, player, _) returned _ { player == seat })
    }
  }
}

// Nor does one delete a hand unasked, or discard text that couldn't be read.
claim before Notebook.delete(_, _) { dialog.confirm returned true }
claim before Notebook.discard(_, _) { dialog.confirm returned true }

view Page() {
  var keys = shortcuts.Listener()

  <div
    class="page"
    on.keydown={if @keys.press(event, transport.commands) is some(id) { transport.run(id) }}
  >
    <header>
      <hgroup><h1>{say(:title)}</h1><p>"{say(:tagline)} "<OtherLanguage/></p></hgroup>
      <Toolbar/>
    </header>
    <UnreadNotice/>
    <main>
      <div class="replay">
        <Board/>
        <Viewers/>
        <section class="panel"><Transport/><Sheet/><DisputeList/></section>
        <MoveEntry/>
        <Story/>
        <Result/>
        <Dispute/>
        <Choices/>
      </div>
      <Knowledge/>
    </main>
    <TurnUpDialog/>
    <dialog.ConfirmDialog/>
    <toasts.ToastList/>
    <tooltips.Tooltips/>
  </div>
}

// Each language has its own document. A static host goes by its name, and Stet's by the query.
view OtherLanguage() {
  packed = address.packed_place

  if locale.language() == "es" {
    <a href="./index.html?lang=en#{packed}" lang="en" rel="external">"English"</a>
  } else {
    <a href="./index.es.html?lang=es#{packed}" lang="es" rel="external">"Español"</a>
  }
}

view Knowledge() {
  <section class="panel knowledge">
    <tabs.Tabs
      id="lens"
      aria-label={say(:chart)}
      items={Lens.all}
      selected={place.lens}
      on.select={place.pick_lens(value)}
    >
      view label(tab) {
        {say(if tab == :tiles { :by_tile } else { :by_number })}
      }
    </tabs.Tabs>
    <Ledger/>
    <tabs.Panel id="lens" class="lens">
      if place.lens == :tiles { <TileChart/> } else { <Numbers/> }
    </tabs.Panel>
  </section>
}
