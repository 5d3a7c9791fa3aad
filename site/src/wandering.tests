// These try collections and sessions that nobody planned.
import test_tabs { open_tab }
import ./helpers { drawn_lines, store, text_of, totals, try_pair, verdict }
import ./rules/builders { fresh }
import ./rules/changes { Change, apply }
import ./rules/coins { Correction }
import ./rules/collection { Collection }
import ./rules/dies { DieId }
import ./rules/sample { sample_collection }

type Number = Int where 1 <= it <= 14

type Step =
  | keep(Number, Number)
  | merge(Number, Number)
  | unmerge(Number)
  | correct(Number, front: Number, back: Number)
  | remove_coin(Number)
  | remove_die(Number)

table change_for(step: Step) -> Change {
  :keep(front, back)   => :keep(:known(DieId(front)), :known(DieId(back)))
  :merge(gone, kept)   => :merge(DieId(gone), DieId(kept))
  :unmerge(id)         => :unmerge(DieId(id))
  :correct(coin, a, b) => :correct(coin, Correction { note: "", front: DieId(a), back: DieId(b) })
  :remove_coin(number) => :remove_coin(number)
  :remove_die(id)      => :remove_die(DieId(id))
}

test "after any changes, the lines are just the pairs that are owned" (steps: List<Step>)
    with test_tabs {
  set_time_limit(300s)
  var owned = sample_collection()
  for step in steps {
    _ = apply(edit owned, change_for(step)) catch _ { continue }
  }

  tab = open_tab("/")
  store(tab, owned)
  pairs = Set.of(owned.coins.map(it => "{owned.name(it.front.die)} + {owned.name(it.back.die)}"))
  lines = drawn_lines(tab)
  expect Set.of(lines) == pairs and lines.size == pairs.size
}

test "random tapping and typing never breaks the page" with test_tabs {
  set_time_limit(300s)
  tab = open_tab("/")
  tab.run_random_steps(400)
}

test "a lifetime's collection is judged from one end to the other" with test_tabs {
  set_time_limit(300s)
  var owned = Collection("One long zigzag"), back = fresh("Die 0")
  for number in 1..=150 {
    front = owned.keep(fresh("Die {number}"), back).front.die
    back = :known(owned.keep(:known(front), fresh("Die {number}")).back.die)
  }

  tab = open_tab("/")
  store(tab, owned)
  expect totals(tab) == "300 coins · 301 dies · 1 chain"
  try_pair(tab, "Die 1", "Die 150")
  expect text_of(tab, ".verdict h2") == "New pairing"
  owned.remove_coin(150)
  store(tab, owned)
  expect verdict(tab) == "Bridge! | Joins Chain A and Chain B into one chain of 301 dies."
}
