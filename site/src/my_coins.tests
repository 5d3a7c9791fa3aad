// My coins lists the coins, and finds one by the words that the page writes for it, or once wrote.
import random
import test_tabs { css, open_tab, wait }
import ./helpers {
  begin_merge, coins_found, open_die, press, seed_count, store, text_of, try_pair, verdict,
}
import ./rules/builders { sample_id }
import ./rules/coins { Coin, Correction }
import ./rules/collection { Collection }
import ./rules/dies { DieId, Name, Telltale }
import ./rules/sample { sample_collection }

with test_tabs

test "the coins are listed newest first, and can be searched by either die" {
  tab = open_tab("/")
  press(tab, ["My coins"])
  expect tab.count(css("td strong")) == 12
  tab.type("Search coins", "moon")
  wait(1s)
  expect text_of(tab, "td strong") == "Long curl + Low moon | Split chin + Low moon"
  expect text_of(tab, "tbody tr > :first-child") == "7 | 4"
}

test "a note shows up when its coin is offered again, unless it was canceled" {
  tab = open_tab("/")
  press(tab, ["My coins"])
  for (note, button) in [(" Holed ", "Save"), ("Perfect", "Cancel")] {
    press(tab, ["Edit coin 7"])
    tab.type("Note", note)
    press(tab, [button])
  }

  press(tab, ["Done"])
  try_pair(tab, "Long curl", "Low moon")
  expect verdict(tab) == "Duplicate | You own 1 of this pair: No. 7 (Holed)."
}

test "a coin is found by its pair or its number, as the page writes them" {
  tab = open_tab("/")
  press(tab, ["My coins"])
  expect coins_found(tab, "Ring nose + Stray pellet") == "5"
  expect coins_found(tab, "Cracked crown + Broken arm") == "8 | 1"
  expect coins_found(tab, "No. 5") == "5"
  expect coins_found(tab, "no. 1") == "1"
  expect coins_found(tab, "5") == "5 | 4"
  expect coins_found(tab, "No. 13") == "" and tab.is_visible("No results")
}

test "a coin is found by a die that was merged into one of its own, until that's undone" {
  tab = open_tab("/")
  for (gone, kept, found) in [
    ("Chipped crown", "Cracked crown", "8 | 6 | 3 | 1"),
    ("Cracked crown", "Ring nose", "8 | 6 | 5 | 3 | 1"),
  ] {
    begin_merge(tab, "Front", gone, kept)
    press(tab, ["Merge dies", "Dismiss", "My coins"])
    expect coins_found(tab, "Chipped") == found
    press(tab, ["Done"])
  }

  for (gone, kept) in [("Cracked crown", "Ring nose"), ("Chipped crown", "Cracked crown")] {
    open_die(tab, "Front", kept)
    press(tab, ["Undo merge of {gone}"])
  }

  press(tab, ["Dismiss", "My coins"])
  expect coins_found(tab, "Chipped") == "6"
}

// Each name is a word that's in no other, nor in a note.
fn name_of(id: DieId) -> Name { Name.of("Dié’{Int(id)}x") else panic("that name is short") }

// The coins' numbers are parts of one another, and their dies are merged and parted at random.
fn draw_collection(seed: Int) -> Collection {
  var rng = random.new(seed), owned = sample_collection()
  ids = owned.dies.keys()
  for id in ids { owned.rename(id, Telltale { name: name_of(id) }) }
  for _ in 0..40 {
    (first, second) = (ids[rng.below(ids.size)], ids[rng.below(ids.size)])
    if owned.can_merge(first, second) {
      owned.merge(first, second)
    } else if owned.dies[first].merged_into is not none and rng.below(6) == 0 {
      owned.unmerge(first)
    } else if owned.has_standing(first, :front) and owned.has_standing(second, :back) {
      _ = owned.keep(:known(first), :known(second))
    }
  }

  owned
}

fn now_on(owned: Collection, id: DieId) -> DieId {
  now_on(owned, owned.dies[id].merged_into else return id)
}

fn numbers_where(owned: Collection, is_wanted: fn(Coin) -> Bool) -> Text {
  owned.coins.reversed().filter(is_wanted).map(coin => "{coin.number}").join(" | ")
}

test "whatever was merged, each row's words and each die's name find just their coins" {
  set_time_limit(120s)
  owned = draw_collection(each(0..seed_count))
  tab = open_tab("/")
  store(tab, owned)
  press(tab, ["My coins"])
  pairs = tab.texts(css("td strong"))
  for at, coin in owned.coins.reversed() {
    expect coins_found(tab, pairs[at])
      == numbers_where(owned, it => it.joins(coin.front.die, coin.back.die))
    expect coins_found(tab, ["No. ", "NO.", " no.  0"][at % 3] + "{coin.number}") == "{coin.number}"
  }

  for id, _ in owned.dies {
    for typed in [name_of(id), "+ DIEʼ{Int(id)}X +"] {
      expect coins_found(tab, typed) == numbers_where(owned, it => it.is_from(now_on(owned, id)))
    }
  }
}

test "a note is still found by its own number or plus, and a number however it's written" {
  var owned = sample_collection()
  owned.correct(7, Correction { note: "Twin of No. 5, VF+" })
  owned.correct(10, Correction { note: "Ærø, 2.25 g" })
  tab = open_tab("/")
  store(tab, owned)
  press(tab, ["My coins"])
  expect coins_found(tab, "No. 5") == "7 | 5"
  expect coins_found(tab, "No. 5 twin") == "7"
  expect coins_found(tab, "No. 5 sharp") == ""
  expect coins_found(tab, "vf+") == "7" and coins_found(tab, "nose+") == ""
  expect coins_found(tab, "aero 2,25") == "10" and coins_found(tab, "١٢") == "12"
}

test "a number is found from any page of a long list, which comes back when the search is cleared" {
  var owned = sample_collection()
  (front, back) = (sample_id("Cracked crown"), sample_id("Broken arm"))
  for _ in 0..18 { _ = owned.keep(:known(front), :known(back)) }
  tab = open_tab("/")
  store(tab, owned)
  press(tab, ["My coins", "Next page"])
  expect tab.texts(css("tbody tr > :first-child")) == ["5", "4", "3", "2", "1"]
  expect coins_found(tab, "No. 30") == "30" and coins_found(tab, "No. 31") == ""
  press(tab, ["Clear filters"])
  expect tab.value("Search coins") == "" and tab.count(css("td strong")) == 25
}
