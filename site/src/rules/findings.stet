// A verdict, put into words.
import ./collection { Collection }
import ./dies { Pick }
import ./ladders { Ladder }
import ./verdicts { Verdict, judge }

pub table Headline | label: Str    | tag: Str {
  duplicate        | "Duplicate"   | "Owned"
  pairing          | "New pairing" | "New"
  bridge           | "Bridge!"     | "Bridge"
}

pub data Finding { headline: Headline, detail: Text }

table headline_for(verdict: Verdict) -> Headline {
  :duplicate      => :duplicate
  :new_pairing(_) => :pairing
  :bridge         => :bridge
}

pub fn examine(owned: Collection, arranged: [Ladder], front: Pick, back: Pick) -> Finding {
  verdict = judge(owned.coins, front, back)
  touched = arranged.filter(it => it.letter is not none and (it.has(front) or it.has(back)))
  titles = touched.map(ladder => ladder.title()).join(" and ")
  die_count = touched.sum(ladder => ladder.seats.size)
  detail = match verdict {
    :duplicate => describe_duplicates(owned, front, back)
    :new_pairing(:inside_chain) => "Both dies are in {titles}, but you have no coin of this pair."
    :new_pairing(:extends_chain) => "Adds a die to {titles}, making {die_count + 1} dies."
    :new_pairing(:starts_chain) => "You have no coin from either die. It starts a new chain."
    :bridge => "Joins {titles} into one chain of {die_count} dies."
  }

  Finding { headline: headline_for(verdict), detail }
}

// The notes help him to tell whether this one is better than those at home.
fn describe_duplicates(owned: Collection, front: Pick, back: Pick) -> Text {
  same = owned.coins.filter(it => front == :known(it.front.die) and back == :known(it.back.die))
  "You own {same.size} of this pair: {same.map(coin => coin.caption()).join(", ")}."
}
