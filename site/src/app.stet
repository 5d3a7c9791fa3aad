import ./rules/ladders { arrange }
import ./rules/layout { lay_out }
import ./rules/sample { sample_collection }
import ./views/diagram { Diagram }

var owned = sample_collection()
live arranged = arrange(@owned)

view Page() {
  <main class="app light">
    <div class="tabletop">
      <Masthead/>
      <Diagram plan={lay_out(@owned, @arranged)}/>
    </div>
  </main>
}

view Masthead() {
  coin_count = @owned.coins.size.with_noun("coin", "coins")
  die_count = @arranged.sum(ladder => ladder.seats.size).with_noun("die", "dies")
  chain_count = @arranged.count(ladder => ladder.letter is not none).with_noun("chain", "chains")

  <header class="masthead">
    <h1>{@owned.series}</h1>
    <p class="totals">"{coin_count} · {die_count} · {chain_count}"</p>
  </header>
}
