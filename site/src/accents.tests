// A name is the same name whatever its accents, or its kind of apostrophe.
import json
import test_tabs { BrowserTab, open_tab }
import ./helpers {
  add_die, begin_merge, coins_found, drawn_lines, listed, open_die, press, rename_die, restore,
  store_text, text_of, totals, try_pair, verdict,
}
import ./rules/builders { fresh, sample_id }
import ./rules/sample { sample_collection }

with test_tabs

fn open_with_front(name: Str) -> BrowserTab {
  tab = open_tab("/")
  add_die(tab, "front", name)
  press(tab, ["Back: Low moon", "Keep coin"])
  tab
}

fn dies_found(tab: BrowserTab, typed: Str) -> Text {
  tab.type("Search by telltale", typed)
  listed(tab)
}

test "every search finds a die by the other apostrophe" {
  set_time_limit(120s)
  tab = open_with_front("King’s nose")
  expect totals(tab) == "13 coins · 15 dies · 3 chains"
  press(tab, ["Find or add a front die"])
  expect dies_found(tab, "King's") == "King’s nose"
  press(tab, ["Cancel", "My coins"])
  expect coins_found(tab, "King's") == "13"
  press(tab, ["Edit coin 13", "Change front"])
  expect dies_found(tab, "King's") == "King’s nose"
  press(tab, ["Cancel", "Cancel", "Done", "Front: Ring nose", "Edit Ring nose", "Merge"])
  expect dies_found(tab, "King's") == "King’s nose"
}

test "another apostrophe doesn't make a second die, so an owned pair stays a duplicate" {
  set_time_limit(120s)
  tab = open_with_front("King’s nose")
  add_die(tab, "front", "King's nose")
  expect text_of(tab, ".problem") == "You already have a front die called King’s nose."
  press(tab, ["Cancel"])
  rename_die(tab, "Front", "Ring nose", "kingʼs nose")
  expect text_of(tab, ".problem") == "You already have a front die called King’s nose."
  press(tab, ["Cancel"])
  add_die(tab, "back", "King's nose")
  expect text_of(tab, ".marker.back.fresh") == "King's nose"
  try_pair(tab, "King’s nose", "Low moon")
  expect verdict(tab) == "Duplicate | You own 1 of this pair: No. 13."
}

test "a name shows with its accents, and is found with or without them" {
  set_time_limit(120s)
  tab = open_with_front("Écu mark")
  expect text_of(tab, ".marker[aria-label='Front: Écu mark']") == "Écu mark"
  press(tab, ["Find or add a front die"])
  for typed in ["ecu", "ÉCU"] { expect dies_found(tab, typed) == "Écu mark" }
  expect dies_found(tab, "Crówn") == "Chipped crown | Cracked crown"
  press(tab, ["Cancel", "My coins"])
  for typed in ["ecu", "ÉCU"] { expect coins_found(tab, typed) == "13" }
}

test "a name is taken without its accents, even once its die is merged" {
  tab = open_with_front("Écu mark")
  add_die(tab, "front", "Ecu mark")
  expect text_of(tab, ".problem") == "You already have a front die called Écu mark."
  press(tab, ["Cancel"])
  begin_merge(tab, "Front", "Écu mark", "Ring nose")
  press(tab, ["Merge dies", "Dismiss"])
  add_die(tab, "front", "Ecu mark")
  expect text_of(tab, ".problem") == "You already have a merged die called Écu mark."
}

// As it was saved when the two apostrophes made two names.
fn two_kings() -> Text {
  var owned = sample_collection()
  _ = owned.keep(fresh("King’s nose"), :known(sample_id("Low moon")))
  _ = owned.keep(fresh("Unnamed"), :known(sample_id("Rim crack")))
  json.encode(owned).replace("Unnamed", "King's nose")
}

test "a collection with two such names opens with both dies, which can be merged and parted" {
  tab = open_tab("/")
  if each(true, false) {
    store_text(tab, two_kings())
    tab.reload()
  } else {
    restore(tab, two_kings())
    press(tab, ["Replace it"])
  }

  expect totals(tab) == "14 coins · 16 dies · 3 chains"
  press(tab, ["Find or add a front die"])
  expect dies_found(tab, "King's") == "King's nose | King’s nose"
  press(tab, ["Cancel"])
  begin_merge(tab, "Front", "King's nose", "King’s nose")
  press(tab, ["Merge dies"])
  expect totals(tab) == "14 coins · 15 dies · 2 chains"
  open_die(tab, "Front", "King’s nose")
  press(tab, ["Undo merge of King's nose"])
  expect drawn_lines(tab).filter(line => line.starts_with("King"))
    == ["King's nose + Rim crack", "King’s nose + Low moon"]
}

test "either of two such dies can have its mark changed, but can't be given the other's name" {
  tab = open_tab("/")
  store_text(tab, two_kings())
  if each(false, true) {
    begin_merge(tab, "Front", "King’s nose", "King's nose")
    press(tab, ["Merge dies"])
  }

  open_die(tab, "Front", "King's nose")
  press(tab, ["Rename", "Wedge", "Save"])
  expect text_of(tab, "dialog, .marker[aria-pressed=true]:has([data-flaw=wedge])") == "King's nose"
  rename_die(tab, "Front", "King's nose", "King’s nose")
  expect text_of(tab, ".problem").ends_with("die called King’s nose.")
}
