import widgets/dialog
import widgets/toasts
import ./state/cabinet
import ./views/diagram { Diagram }
import ./views/dock { Dock }
import ./views/open_sheet { OpenSheet }

view Page() {
  <main class="app light">
    <div class="tabletop">
      <Masthead/>
      <Diagram/>
    </div>
    <Dock/>
    <OpenSheet/>
    <dialog.ConfirmDialog/>
    <toasts.ToastList dismiss_label="Close notice"/>
  </main>
}

view Masthead() {
  coin_count = cabinet.owned.coins.size.with_noun("coin", "coins")
  die_count = cabinet.arranged.sum(ladder => ladder.seats.size).with_noun("die", "dies")
  chain_count =
    cabinet.arranged.count(ladder => ladder.letter is not none).with_noun("chain", "chains")

  <header class="masthead">
    <h1>{cabinet.owned.series}</h1>
    <p class="totals">"{coin_count} · {die_count} · {chain_count}"</p>
  </header>
}
