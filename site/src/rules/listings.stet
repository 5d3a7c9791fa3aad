// The rows of a list of dies: those that a search finds, each with what picking it would tell him.
import ./chains { Chains }
import ./coins { Coin }
import ./collection { Collection }
import ./dies { DieId, Pick, Side }
import ./searches { Match, Query, leaves_none_out, search }
import ./trials { Trial }
import ./verdicts { Verdict, judge, judge_in }

pub data Forecast { verdict: Verdict, owned_count: Int }

// There's no forecast until the other side has a pick.
pub data Row { found: Match, forecast: Forecast? }

fn Row.rank(self) -> (Int, Int) { (Int(@found.closeness), remoteness(@forecast?.verdict)) }

// Whether the row has the verdict and the count that the trial would have, once it was picked.
spec fn foretells(row: Row, owned: Collection, trial: Trial, side: Side) -> Bool {
  (front, back) = trial.picking(side, :known(row.found.id)).pair() else return row.forecast is none
  row.forecast is some(forecast)
    and forecast.verdict == judge(owned.coins, front, back)
    and forecast.owned_count
      == owned.coins.count(coin => front is :known(a) and back is :known(b) and coin.joins(a, b))
}

// `partner` is the die that's picked or sketched on the other side.
pub fn list_dies(owned: Collection, side: Side, query: Query, partner: Pick?) -> List<Row> {
  claim leaves_none_out(result.map(row => row.found), owned, side, query)
  claim every row in result { row.found.is_earned(owned, side, query) }
  claim result.all_distinct(row => row.found.id)
  claim every row in result {
    foretells(row, owned, Trial {}.picking(side.other(), partner), side)
  }

  claim every at in 1..result.size { result[at - 1].rank() <= result[at].rank() }

  linked = Chains(owned.coins)
  rows = search(owned, side, query).map(found => {
    Row { found, forecast: partner.map(pick => foresee(owned.coins, linked, side, found.id, pick)) }
  })

  // The sort is stable, so rows that tie still go by name.
  rows.sorted_by(row => row.rank())
}

fn foresee(owned: [Coin], linked: Chains, side: Side, id: DieId, partner: Pick) -> Forecast {
  (front, back) = if side == :front { (Pick.known(id), partner) } else { (partner, Pick.known(id)) }
  Forecast {
    verdict: judge_in(owned, linked, front, back),
    owned_count: owned.count(it => front == :known(it.front.die) and back == :known(it.back.die)),
  }
}

// The dies that he owns with the partner come first, then the rest of its chain, then all others.
table remoteness(verdict: Verdict?) -> Int {
  some(:duplicate)                  => 0
  some(:new_pairing(:inside_chain)) => 1
  else                              => 2
}
