// The rows of a list of dies: those that a search finds, each with what picking it would tell him.
import ./chains { Chains }
import ./coins { Coin }
import ./collection { Collection }
import ./dies { DieId, Pick, Side }
import ./searches { Match, Query, search }
import ./verdicts { Verdict, judge_in }

pub data Forecast { verdict: Verdict, owned_count: Int }

// There's no forecast until the other side has a pick.
pub data Row { found: Match, forecast: Forecast? }

// `partner` is the die that's picked or sketched on the other side.
pub fn list_dies(owned: Collection, side: Side, query: Query, partner: Pick?) -> List<Row> {
  linked = Chains(owned.coins)
  rows = search(owned, side, query).map(found => {
    Row { found, forecast: partner.map(pick => foresee(owned.coins, linked, side, found.id, pick)) }
  })

  // The sort is stable, so rows that tie still go by name.
  rows.sorted_by(row => (Int(row.found.closeness), remoteness(row.forecast?.verdict)))
}

fn foresee(owned: [Coin], linked: Chains, side: Side, id: DieId, partner: Pick) -> Forecast {
  (front, back) = if side == :front { (Pick.known(id), partner) } else { (partner, Pick.known(id)) }
  Forecast {
    verdict: judge_in(owned, linked, front, back),
    owned_count: owned.count(it => front == :known(it.front.die) and back == :known(it.back.die)),
  }
}

// The dies that he owns with the partner come first, then the rest of its chain, then all others.
table remoteness(verdict: Verdict?) -> Int {
  some(:duplicate)                  => 0
  some(:new_pairing(:inside_chain)) => 1
  else                              => 2
}
