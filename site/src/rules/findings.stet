// A verdict, put into words.
import ./coins { Coin }
import ./collection { Collection }
import ./dies { Pick }
import ./ladders { Ladder }
import ./verdicts { Verdict, judge }

pub table Headline | label: Str    | tag: Str {
  duplicate        | "Duplicate"   | "Owned"
  pairing          | "New pairing" | "New"
  bridge           | "Bridge!"     | "Bridge"
}

pub data Finding { headline: Headline, detail: Text, duplicates: List<Coin> }

pub table headline_for(verdict: Verdict) -> Headline {
  :duplicate      => :duplicate
  :new_pairing(_) => :pairing
  :bridge         => :bridge
}

pub fn examine(owned: Collection, arranged: [Ladder], front: Pick, back: Pick) -> Finding {
  // The duplicates are just the coins of the pair, notes and all, in the order that they were kept.
  claim every coin in owned.coins {
    result.duplicates.has(coin) == (front is :known(a) and back is :known(b) and coin.joins(a, b))
  }

  claim every coin in result.duplicates { owned.coins.has(coin) }
  claim every at in 1..result.duplicates.size {
    result.duplicates[at - 1].number < result.duplicates[at].number
  }

  claim (result.headline == :duplicate) == not result.duplicates.is_empty()
  claim (result.headline == :bridge) == (judge(owned.coins, front, back) == :bridge)

  // A list's rows are labeled from the same verdict and count.
  claim result.headline == headline_for(judge(owned.coins, front, back))
  claim result.duplicates.size
    == owned.coins.count(coin => front is :known(a) and back is :known(b) and coin.joins(a, b))

  verdict = judge(owned.coins, front, back)
  duplicates =
    owned.coins.filter(it => front == :known(it.front.die) and back == :known(it.back.die))
  touched = arranged.filter(it => it.letter is not none and (it.has(front) or it.has(back)))
  titles = touched.map(ladder => ladder.title()).join(" and ")
  die_count = touched.sum(ladder => ladder.seats.size)
  detail = match verdict {
    :duplicate => describe_duplicates(duplicates)
    :new_pairing(:inside_chain) => "Both dies are in {titles}, but you have no coin of this pair."
    :new_pairing(:extends_chain) => "Adds a die to {titles}, making {die_count + 1} dies."
    :new_pairing(:starts_chain) => "You have no coin from either die. It starts a new chain."
    :bridge => "Joins {titles} into one chain of {die_count} dies."
  }

  Finding { headline: headline_for(verdict), detail, duplicates }
}

// The notes help him to tell whether this one is better than those at home.
fn describe_duplicates(same: [Coin]) -> Text {
  "You own {same.size} of this pair: {same.map(coin => coin.caption()).join(", ")}."
}
