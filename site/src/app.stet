import ./rules/sample { sample_collection }
import ./views/die_art { DieArt }

view Page() {
  owned = sample_collection()

  <main class="light flow">
    <h1>{owned.series}</h1>
    <div class="row" style.--die-size="9rem">
      for id, die in owned.dies key Int(id) {
        <DieArt side={die.side} flaw={die.telltale.flaw} spot={die.telltale.spot}/>
      }
    </div>
  </main>
}
