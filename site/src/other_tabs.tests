// What this tab does when another one saves, whether it hears at once or has slept through it.
import json
import random
import test_tabs { BrowserTab, css, open_tab, wait }
import ./deeds { Deed, carry_out, prepare }
import ./helpers {
  add_die, begin_merge, change_die, change_elsewhere, chosen, coin_sheet, has_sheet, listed,
  open_coin, open_die, open_phone, open_small_phone, press, question, refusal, rename_die, restore,
  sample_totals, saved_collection, saved_text, seed_count, store, store_text, tap, tap_beside,
  text_of, totals, try_pair, verdict,
}
import ./rules/builders { fresh, sample_id, sample_with_duplicates }
import ./rules/changes { Change }
import ./rules/coins { Correction }
import ./rules/collection { Collection }
import ./rules/dies { Telltale }
import ./rules/sample { sample_collection }

with test_tabs

const broken_arm = sample_id("Broken arm")
const chipped_crown = sample_id("Chipped crown")
const collar_cross = sample_id("Collar cross")
const cracked_crown = sample_id("Cracked crown")
const hollow_heart = sample_id("Hollow heart")
const long_curl = sample_id("Long curl")
const ring_nose = sample_id("Ring nose")

// The trial, and the sheets of its dies.

test "a die that another tab merges away leaves the trial, and its sheet stays closed" {
  (first, second) = (open_tab("/"), open_tab("/"))
  open_die(first, "Front", "Chipped crown")
  press(first, [each("Rename", "Merge")])
  begin_merge(second, "Front", "Chipped crown", "Cracked crown")
  press(second, ["Merge dies"])
  expect not has_sheet(first) and first.is_visible("Coin in hand? Tap its two dies.")
  press(second, ["Undo"])
  expect not has_sheet(first)
}

test "after a reload, a pick and its sheet outlast another tab's change to a different die" {
  (first, second) = (open_tab("/"), open_tab("/"))
  rename_die(first, "Front", "Ring nose", "Squint")
  first.reload()
  open_die(first, "Front", "Squint")
  rename_die(second, "Front", "Long curl", "Long lock")
  expect first.is_visible("Rename") and text_of(first, ".slot bdi") == "Squint"
}

test "a picked die is let go if another tab changes only its flaw, or only its spot" {
  (first, second) = (open_tab("/"), open_tab("/"))
  press(first, ["Front: Ring nose"])
  expect text_of(first, ".marker[aria-pressed=true]") == "Ring nose"
  open_die(second, "Front", "Ring nose")
  press(second, ["Rename", each("Crescent", "Top left"), "Save"])
  expect first.is_visible("Front: Ring nose") and text_of(first, ".marker[aria-pressed=true]") == ""
}

test "a pick comes back if another tab undoes its merge, but not its removal or its rename" {
  tab = open_tab("/")
  press(tab, ["Front: Ring nose"])
  (changes, comes_back) = each<(List<Change>, Bool)>(
    ([:merge(gone: ring_nose, kept: long_curl)], true),
    ([:remove_coin(5), :remove_die(ring_nose)], false),
    ([:rename(ring_nose, Telltale { name: "Squint" })], false),
  )
  change_elsewhere(tab, changes)
  expect text_of(tab, ".slot bdi") == ""
  store(tab, sample_collection())
  expect text_of(tab, ".slot bdi") == (if comes_back { "Ring nose" } else { "" })
}

test "each of a die's sheets closes for good, however another tab takes the die away" {
  set_time_limit(120s)
  tab = open_tab("/")
  change_elsewhere(tab, [:rename(ring_nose, Telltale { name: "Squint" }), :remove_coin(5)])
  before = saved_collection(tab)
  open_die(tab, "Front", "Squint")
  twin = css("[role=option] strong", text: "Long curl")
  press(tab, each<List<Text>>([], ["Rename"], ["Merge"], ["Merge", twin]))
  change_elsewhere(tab, [:merge(gone: collar_cross, kept: chipped_crown)])
  expect has_sheet(tab)

  // Clearing the storage brings back the sample, where that die has another name.
  rival = each<Change?>(:merge(gone: ring_nose, kept: cracked_crown), :remove_die(ring_nose), none)
  if rival is some(change) { change_elsewhere(tab, [change]) } else { store_text(tab, none) }
  expect not has_sheet(tab)
  store(tab, before)
  expect not has_sheet(tab) and tab.is_visible("Front: Squint")
}

test "the last step of a merge closes if another tab merges the twin away" {
  tab = open_tab("/")
  begin_merge(tab, "Front", "Ring nose", "Long curl")
  change_elsewhere(tab, [:merge(gone: long_curl, kept: each(ring_nose, cracked_crown))])
  expect not has_sheet(tab) and text_of(tab, ".slot bdi") == "Ring nose"
}

test "the last step of a merge outlasts a rename of a third die, but not of its twin" {
  (first, second) = (open_tab("/"), open_tab("/"))
  begin_merge(first, "Front", "Ring nose", "Long curl")
  press(first, ["Keep the name Ring nose"])
  rename_die(second, "Back", "Low moon", "Half moon")
  expect first.is_visible("Which name stays?")
  expect text_of(first, ".choice[aria-pressed=true] strong") == "Ring nose"
  rename_die(second, "Front", "Long curl", "Long lock")
  expect not has_sheet(first) and text_of(first, ".marker[aria-pressed=true]") == "Ring nose"
  expect totals(first) == sample_totals
}

test "an unnamed sketch stays unnamed when its partner is let go" {
  (first, second) = (open_tab("/"), open_tab("/"))
  press(first, ["Find or add a front die", "New die", "Pellet", "Left", "Try this die"])
  press(first, ["Back: Low moon"])
  rename_die(second, "Back", "Low moon", "Half moon")
  expect first.is_visible("Now tap its back die.")
    and text_of(first, ".slot bdi") == "Pellet at left"
  press(first, ["Edit Pellet at left"])
  expect first.value("Name") == ""
  press(first, ["Ring", "Try this die"])
  expect text_of(first, ".slot bdi") == "Ring at left"
}

test "a sketch leaves the trial if another tab keeps a die of that name first" {
  (first, second) = (open_tab("/"), open_tab("/"))
  for tab in [first, second] {
    press(tab, ["Front: Ring nose"])
    add_die(tab, "back", "")
  }

  press(first, ["Keep coin"])
  expect second.count("Back: Crack at top") == 1 and second.is_visible("Now tap its back die.")
  add_die(second, "back", "")
  press(second, ["Keep coin"])
  expect first.is_visible("Back: Crack at top 2")
    and totals(first) == "14 coins · 16 dies · 3 chains"
}

test "a sketch comes back as it was if another tab frees its name again" {
  tab = open_tab("/")
  typed = each("", "Crack at top")
  add_die(tab, "front", typed)
  change_elsewhere(tab, [:rename(ring_nose, Telltale { name: "Crack at top" })])
  expect text_of(tab, ".slot bdi") == ""
  store(tab, sample_collection())
  press(tab, ["Edit Crack at top"])
  expect tab.value("Name") == typed
}

test "the notes close if another tab removes the pair's coins, and the trial goes on" {
  set_time_limit(120s)
  var owned = sample_with_duplicates(["Good fine, £85, York fair"])
  tab = open_small_phone()
  store(tab, owned)
  try_pair(tab, "Cracked crown", "Broken arm")
  press(tab, ["Show notes"])
  for number in [1, 8, 13] { owned.remove_coin(number) }
  store(tab, owned)
  expect not has_sheet(tab) and text_of(tab, ".verdict h2") == "New pairing"
}

// Lists of dies.

test "a search follows another tab and keeps its mark, and a tap beside it still closes it" {
  set_time_limit(120s)
  (tab, other) = (open_small_phone(), open_phone())
  press(tab, ["Front: Ring nose", "Find or add a back die", "Crescent"])
  expect listed(tab) == "Low moon | Bridge"
  for (back, forecast) in [("Hollow heart", "New"), ("Low moon", "Owned ×1")] {
    try_pair(other, "Ring nose", back)
    press(other, ["Keep coin"])
    expect chosen(tab) == ["Crescent"] and listed(tab) == "Low moon | {forecast}"
  }

  tap_beside(tab)
  expect not has_sheet(tab) and tab.is_visible("Edit Ring nose")
}

test "the list follows another tab's merge and coin, and the sketch stays as it was" {
  set_time_limit(120s)
  (tab, other) = (open_small_phone(), open_phone())
  press(tab, ["Back: Low moon", "Find or add a front die", "Wedge", "Top right", "New die"])
  tab.type("Name", "Squint")
  expect listed(tab) == "Is it one of these? | Chipped crown | Bridge"
  begin_merge(other, "Front", "Chipped crown", "Ring nose")
  press(other, ["Merge dies", "Dismiss"])
  try_pair(other, "Ring nose", "Low moon")
  press(other, ["Keep coin"])
  expect listed(tab) == "Is it one of these? | Ring nose | as Chipped crown | Owned ×1"
  expect tab.value("Name") == "Squint" and chosen(tab) == ["Wedge", "Top right"]
}

// A coin's sheet, and the dies that are picked there.

test "a coin's sheet closes if another tab renames either of its dies, and its note stays" {
  (first, second) = (open_tab("/"), open_tab("/"))
  press(first, ["My coins", "Edit coin 1"])
  first.type("Note", "Sold")
  (side, name) = each(("Back", "Broken arm"), ("Front", "Cracked crown"))
  rename_die(second, side, name, "Bent arm")
  expect not has_sheet(first)
  press(first, ["My coins", "Edit coin 1"])
  expect first.value("Note") == "Grandad's, worn smooth"
}

test "a coin's sheet closes if another tab renames the die that a merge has moved it to" {
  (first, second) = (open_tab("/"), open_tab("/"))
  (side, gone, kept) =
    each(("Back", "Broken arm", "Low moon"), ("Front", "Cracked crown", "Long curl"))
  begin_merge(second, side, gone, kept)
  press(second, ["Merge dies"])
  press(first, ["My coins", "Edit coin 1"])
  expect first.has_text(css("dialog"), kept)
  rename_die(second, side, kept, "Bent arm")
  expect not has_sheet(first)
}

test "a coin's sheet closes if another tab restores a backup with another coin of its number" {
  var other = Collection("Short cross")
  _ = other.keep(fresh("Squint"), fresh("Halo"))
  (first, second) = (open_tab("/"), open_tab("/"))
  press(first, ["My coins", "Edit coin 1"])
  expect first.is_visible("Remove this coin")
  restore(second, json.encode(other))
  press(second, ["Replace it"])
  expect not first.is_visible("Remove this coin")
}

test "a pick that another tab renames is let go, and the note can still be saved" {
  set_time_limit(120s)
  (tab, other) = (open_coin(5), open_tab("/"))
  tab.type("Note", "Checked")
  change_die(tab, "front", "Collar cross")
  rename_die(other, "Front", "Collar cross", "Neck cross")
  expect coin_sheet(tab) == "Ring nose | Stray pellet | Checked"
  press(tab, ["Save", "Done"])
  try_pair(tab, "Ring nose", "Stray pellet")
  expect verdict(tab) == "Duplicate | You own 1 of this pair: No. 5 (Checked)."
}

type Timing = on_sheet | in_search | unheard

test "only that pick is let go, however its die changes and whenever this tab finds out" {
  set_time_limit(120s)
  tab = open_coin(5)
  change_die(tab, "front", "Collar cross")
  change_die(tab, "back", "Low moon")
  tab.type("Note", "Checked")
  timing = each(Timing.on_sheet, Timing.in_search, Timing.unheard)
  if timing == :in_search { press(tab, ["Change back"]) }
  changes = each<List<Change>>(
    [:rename(collar_cross, Telltale { name: "Collar cross", flaw: :cross, spot: :left })],
    [:merge(gone: collar_cross, kept: chipped_crown)],
    [:remove_coin(11), :remove_die(collar_cross)],
  )
  theirs = change_elsewhere(tab, changes, is_heard: timing != :unheard)
  if timing == :in_search { press(tab, ["Cancel"]) }
  if timing == :unheard { press(tab, ["Save"]) }
  expect tab.is_visible(refusal) == (timing == :unheard) and saved_text(tab) == theirs
  expect coin_sheet(tab) == "Ring nose | Low moon | Checked"

  press(tab, ["Save", "Edit coin 5"])
  expect coin_sheet(tab) == "Ring nose | Low moon | Checked" and saved_text(tab) != theirs
}

test "a correction's pick doesn't come back when another tab undoes its merge" {
  set_time_limit(120s)
  tab = open_coin(5)
  change_die(tab, "front", "Collar cross")
  change_elsewhere(tab, [:merge(gone: collar_cross, kept: chipped_crown)])
  store(tab, sample_collection())
  expect coin_sheet(tab) == "Ring nose | Stray pellet | Sharp portrait"
}

test "a pick outlasts another tab's change to something else, even a merge that moves the coin" {
  set_time_limit(120s)
  tab = open_coin(5)
  change_die(tab, "front", "Collar cross")
  changes: List<Change> = [
    :correct(1, Correction { note: "Sold" }),
    :merge(ring_nose, chipped_crown),
  ]
  change_elsewhere(tab, changes, is_heard: each(true, false))
  press(tab, ["Save", "Edit coin 5"])
  expect coin_sheet(tab) == "Collar cross | Stray pellet | Sharp portrait"
  press(tab, ["Cancel", "Edit coin 1"])
  expect tab.value("Note") == "Sold"
}

test "a correction never overwrites another tab's, nor brings back a coin that it removed" {
  set_time_limit(120s)
  tab = open_coin(5)
  change_die(tab, "front", "Collar cross")
  timing = each(Timing.on_sheet, Timing.in_search, Timing.unheard)
  if timing == :in_search { press(tab, ["Change back"]) }
  correction = Correction { note: "Sharp portrait", front: chipped_crown }
  rival = each(Change.correct(5, correction), Change.remove_coin(5))
  theirs = change_elsewhere(tab, [rival], is_heard: timing != :unheard)
  if timing == :unheard {
    press(tab, ["Save"])
    expect tab.is_visible(refusal) and text_of(tab, "dialog h2") == "My coins"
  } else {
    expect not has_sheet(tab)
  }

  expect saved_text(tab) == theirs
}

test "a double tap only asks, and the question goes if another tab changes the note" {
  set_time_limit(120s)
  (first, second) = (open_small_phone(), open_tab("/"))
  for tab in [first, second] { press(tab, ["My coins", "Edit coin 3"]) }
  tap(first, "Remove this coin", 2)
  expect first.is_visible("Remove coin No. 3?") and totals(first) == sample_totals

  second.type("Note", "Keep")
  press(second, ["Save"])
  expect not has_sheet(first)
  press(first, ["My coins", "Edit coin 3"])
  expect first.value("Note") == "Keep"
}

test "a yes removes nothing if another tab has changed that coin in any way, heard or not" {
  set_time_limit(120s)
  tab = open_tab("/")
  change_elsewhere(tab, [:merge(broken_arm, hollow_heart)])
  press(tab, ["My coins", "Edit coin 1", "Remove this coin"])
  expect tab.has_text(css(question), "Cracked crown + Hollow heart")

  change = each(
    Change.correct(1, Correction { note: "Keep" }),
    Change.correct(1, Correction { note: "Grandad's, worn smooth", front: long_curl }),
    Change.rename(cracked_crown, Telltale { name: "Squint" }),
    Change.rename(hollow_heart, Telltale { name: "Halo" }),
    Change.merge(cracked_crown, long_curl),
    Change.unmerge(broken_arm),
  )
  theirs = change_elsewhere(tab, [change], is_heard: each(true, false))
  if tab.is_visible("Remove it") { press(tab, ["Remove it"]) }
  expect saved_text(tab) == theirs
}

// Changes that are made after missing a save.

test "a tab that slept through another's rename can't give a second die that name" {
  tab = open_tab("/")
  open_die(tab, "Front", "Ring nose")
  press(tab, ["Rename"])
  tab.type("Name", "squint")
  theirs =
    change_elsewhere(tab, [:rename(cracked_crown, Telltale { name: "Squint" })], is_heard: false)
  press(tab, ["Save"])
  expect tab.is_visible("Front: Squint") and tab.is_visible("Front: Ring nose")
  expect tab.is_visible(refusal)
  expect saved_text(tab) == theirs
}

test "two tabs can't merge two dies into each other" {
  tab = open_tab("/")
  begin_merge(tab, "Front", "Long curl", "Cracked crown")
  theirs = change_elsewhere(tab, [:merge(gone: cracked_crown, kept: long_curl)], is_heard: false)
  press(tab, ["Merge dies"])
  expect tab.is_visible(refusal)
  expect saved_text(tab) == theirs
}

test "no change that's begun on one collection lands on another that has the same numbers" {
  set_time_limit(120s)
  tab = open_tab("/")
  at = each(0..Deed.all.size)
  for deed in Deed.all[..at] { carry_out(tab, deed) }
  button = prepare(tab, Deed.all[at])

  differing = each(`"series":"`, `"name":"`)
  other = json.encode(saved_collection(tab)).replace(differing, "{differing}Other ")
  store_text(tab, other, is_heard: each(true, false))
  wait(1s)
  if tab.is_visible(button) and tab.is_enabled(button) { press(tab, [button]) }
  expect saved_text(tab) == other
  expect tab.count(css(".marker:not(.fresh)[aria-pressed=true]")) == 0
}

test "any change to a coin or a die goes ahead if another tab has changed something else" {
  set_time_limit(120s)
  tab = open_tab("/")
  for deed in Deed.all.filter(it => it != :start_series) {
    button = prepare(tab, deed)
    theirs = change_elsewhere(tab, [:correct(1, Correction { note: deed.name })], is_heard: false)
    press(tab, [button])
    expect saved_text(tab) != theirs
  }
}

test "a refused coin or name leaves what was sketched, to try again" {
  tab = open_tab("/")
  add_die(tab, "back", "Halo")
  press(tab, ["Front: Long curl"])
  change_elsewhere(tab, [:merge(gone: long_curl, kept: cracked_crown)], is_heard: false)
  press(tab, ["Keep coin"])
  expect tab.is_visible("Edit Halo") and tab.is_visible("Now tap its front die.")

  press(tab, ["Front: Ring nose", "Edit Ring nose", "Rename"])
  tab.type("Name", "Squint")
  change_elsewhere(tab, [:rename(cracked_crown, Telltale { name: "Squint" })], is_heard: false)
  press(tab, ["Save"])
  expect tab.value("Name") == "Squint"
}

// Undo and redo, and saves that fail.

test "two tabs each keep a coin, and neither can undo the other's" {
  (first, second) = (open_tab("/"), open_tab("/"))
  try_pair(first, "Ring nose", "Rim crack")
  try_pair(second, "Collar cross", "Broken arm")
  press(first, ["Keep coin"])
  expect text_of(second, ".verdict h2") == "New pairing"
  second.click("Keep coin")
  expect totals(first) == "14 coins · 14 dies · 2 chains"
  expect second.is_visible("Undo") and not first.is_visible("Undo")
  first.click("More")
  expect first.is_disabled("Undo last change")
}

test "a tab that slept through another's coin doesn't lose it by an undo or a redo" {
  tab = open_tab("/")
  try_pair(tab, "Ring nose", "Low moon")
  press(tab, ["Keep coin"])
  button = each("Undo", "Redo")
  if button == "Redo" { press(tab, ["Undo"]) }
  theirs =
    change_elsewhere(tab, [:keep(:known(cracked_crown), :known(broken_arm))], is_heard: false)
  press(tab, [button])
  expect saved_text(tab) == theirs
}

test "a tab that slept through another's coin adds to it, and undoes only its own" {
  tab = open_tab("/")
  try_pair(tab, "Ring nose", "Low moon")
  theirs =
    change_elsewhere(tab, [:keep(:known(cracked_crown), :known(broken_arm))], is_heard: false)
  press(tab, ["Keep coin"])
  expect totals(tab) == "14 coins · 14 dies · 2 chains"
  press(tab, ["Undo"])
  expect saved_text(tab) == theirs
}

test "undoing a change that couldn't be saved doesn't erase another tab's coin" {
  (first, second) = (open_tab("/"), open_tab("/"))
  first.set_storage_full(true)
  try_pair(first, "Ring nose", "Low moon")
  press(first, ["Keep coin"])
  first.set_storage_full(false)
  add_die(second, "front", "Squint")
  press(second, ["Back: Low moon", "Keep coin"])
  press(first, ["More", "Undo last change"])
  second.reload()
  expect totals(second) == "13 coins · 15 dies · 3 chains"
}

fn count_saved(tab: BrowserTab, front: Str) -> Int {
  saved = saved_collection(tab)
  saved.coins.count(coin => saved.name(coin.front.die) == front)
}

test "whichever saves fail, nothing that one tab does costs the other a saved coin" {
  set_time_limit(120s)
  var rng = random.new(each(0..seed_count))
  tabs = [open_tab("/"), open_tab("/")]
  fronts = ["Ring nose", "Long curl"]
  for _ in 0..30 {
    at = rng.below(2)
    tab = tabs[at]
    before = count_saved(tab, fronts[1 - at])
    tab.set_storage_full(rng.below(5) == 0)
    if rng.below(2) == 0 {
      add_die(tab, "back", "")
      press(tab, ["Front: {fronts[at]}", "Keep coin"])
    } else {
      item = ["Undo last change", "Redo last change"][rng.below(2)]
      press(tab, ["More"])
      if tab.is_enabled(item) { press(tab, [item]) } else { tab.press("escape") }
    }

    expect count_saved(tab, fronts[1 - at]) == before
  }
}
