// Pieces that several sheets share.
import ../rules/dies { DieId }
import ../state/cabinet
import ./die_art { DieArt }

// The title takes the focus, so that a phone's keyboard doesn't come up until it's wanted.
pub view SheetBody(title: Str, lists_dies: Bool = false, children: view()) {
  <div class="sheet-body" class.lists-dies={lists_dies}>
    <h2 id="sheet-title" tabindex="-1" autofocus>{title}</h2>
    children()
  </div>
}

// `alias` is a merged die that it was found as.
pub view DieSummary(id: DieId, alias: DieId? = none) {
  die = cabinet.owned.dies.get(id) else return
  ladder = cabinet.arranged.first_where(it => it.has(:known(id))) else return
  coin_count = cabinet.owned.coins.count(coin => coin.is_from(id))

  <span class="die-summary">
    <DieArt side={die.side} flaw={die.telltale.flaw} spot={die.telltale.spot}/>
    <span>
      <strong>{die.telltale.name}</strong>
      if alias is some(merged) and cabinet.owned.dies.get(merged) is some(twin) {
        <em>"as " <bdi>{twin.telltale.name}</bdi></em>
      }
      <small>
        {ladder.title()}
        if coin_count > 0 { " · {coin_count.with_noun("coin", "coins")}" }
      </small>
    </span>
  </span>
}
