// Pieces that several sheets share.
import ../rules/dies { DieId }
import ../state/cabinet
import ./die_art { DieArt }

// The title takes the focus, so that a phone's keyboard doesn't come up until it's wanted.
pub view SheetBody(title: Str, children: view()) {
  <div class="sheet-body">
    <h2 id="sheet-title" tabindex="-1" autofocus>{title}</h2>
    children()
  </div>
}

pub view DieSummary(id: DieId) {
  die = cabinet.owned.dies.get(id) else return
  ladder = cabinet.arranged.first_where(it => it.has(:known(id))) else return
  coin_count = cabinet.owned.coins.count(coin => coin.is_from(id))

  <span class="die-summary">
    <DieArt side={die.side} flaw={die.telltale.flaw} spot={die.telltale.spot}/>
    <span>
      <strong>{die.telltale.name}</strong>
      <small>
        {ladder.title()}
        if coin_count > 0 { " · {coin_count.with_noun("coin", "coins")}" }
      </small>
    </span>
  </span>
}
