import site
import widgets/shortcuts
import widgets/tooltips
import ./views/board { Board }
import ./views/chart { TileChart }
import ./views/ledger { Ledger }
import ./views/sheet { Sheet }
import ./views/story { Story }
import ./views/transport { Transport }
import ./words { say }

const config = site.Config { base: "./" }

view Page() {
  var keys = shortcuts.Listener()

  <div
    class="page"
    on.keydown={if @keys.press(event, transport.commands) is some(id) { transport.run(id) }}
  >
    <header>
      <hgroup><h1>{say(:title)}</h1><p>{say(:tagline)}</p></hgroup>
    </header>
    <main>
      <div class="replay">
        <Board/>
        <section class="panel"><Transport/><Sheet/></section>
        <Story/>
      </div>
      <section class="panel knowledge" aria-label={say(:chart)}>
        <Ledger/>
        <TileChart/>
      </section>
    </main>
    <tooltips.Tooltips/>
  </div>
}
