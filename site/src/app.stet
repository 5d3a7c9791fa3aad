import site
import widgets/dialog
import widgets/toasts
import ./rules/collection { Collection }
import ./rules/sample { sample_series }
import ./state/cabinet
import ./state/hand
import ./state/taps
import ./views/diagram { Diagram, EmptyDiagram }
import ./views/dock { Dock }
import ./views/legend { Legend }
import ./views/open_sheet { OpenSheet }

// Nothing is saved but by a change, or by its undo or redo.
claim never uses Storage.set except [cabinet.make, cabinet.step]

// The whole collection is only replaced after a yes.
claim before cabinet.make(change, _) { change is not :replace(_) or dialog.confirm returned true }

// That question begins with what a backup holds. Only a series that has just been started is let
// off.
claim before cabinet.make(change, _) {
  if change is :replace(other) {
    (any dialog.confirm(detail: said) returned true { describes_backup(said, other) })
      or (any Collection.new(_) returned started { identical(started, other) })
  }
}

spec fn describes_backup(question: Str, backup: Collection) -> Bool {
  coin_count = backup.coins.size.with_noun("coin", "coins")
  question.starts_with("The backup holds {backup.series}, with {coin_count}. ")
}

// A coin is only removed after a yes to a question about that very coin.
claim before cabinet.make(change, _) {
  if change is :remove_coin(number) {
    dialog.confirm(title: "Remove coin No. {number}?") returned true
  }
}

// A fair in a field may have no signal.
const config = site.Config {
  base: "./",
  offline: site.Offline { files: ["icon.png"] },
  install: site.Install {
    name: "Die Links at the Fair",
    short_name: "Die Links",
    icon: "icon.png",
    theme_color: "#f4eddc",
  },
}

view Page() {
  <main class="app light" class.settling={taps.is_settling}>
    <div class="tabletop">
      <Masthead/>
      if hand.plan.markers.is_empty() { <EmptyDiagram/> } else { <Diagram/> }
      <Legend class="small-screen-only"/>
    </div>
    <Dock/>
    <OpenSheet/>
    <dialog.ConfirmDialog/>
    <toasts.ToastList dismiss_label="Close notice" on.click={taps.settle()}/>
  </main>
}

view Masthead() {
  coin_count = cabinet.owned.coins.size.with_noun("coin", "coins")
  die_count = cabinet.arranged.sum(ladder => ladder.seats.size).with_noun("die", "dies")
  chain_count =
    cabinet.arranged.count(ladder => ladder.letter is not none).with_noun("chain", "chains")

  <header class="masthead">
    <h1>{cabinet.owned.series}</h1>
    <p class="totals">"{coin_count} · {die_count} · {chain_count}"</p>
    if cabinet.owned.series == sample_series {
      <p class="hint">"A made-up series. Start your own from More."</p>
    }
  </header>
}
