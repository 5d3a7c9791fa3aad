// Undo and redo, and changes that are made by a tab that has missed another's save.
import json
import test_tabs { BrowserTab, css, open_tab }
import ./helpers { add_die, begin_merge, open_die, press, rename_die, totals, try_pair }
import ./rules/changes { Change, apply }
import ./rules/collection { Collection }
import ./rules/dies { DieId }
import ./rules/sample { sample_collection }

with test_tabs

const cracked_crown = DieId(1)
const broken_arm = DieId(2)
const long_curl = DieId(3)

fn saved_text(tab: BrowserTab) -> Text {
  tab.stored(:unsent, "collection") else json.encode(sample_collection())
}

fn change_unheard(tab: BrowserTab, change: Change) {
  var elsewhere = json.decode<Collection>(saved_text(tab))
  _ = apply(edit elsewhere, change)
  tab.store(:unsent, "collection", json.encode(elsewhere), is_heard: false)
}

// In this order, each has something to act on.
type Deed = keep | rename | merge | unmerge | write_note | remove_coin | remove_die | start_series

fn carry_out(tab: BrowserTab, deed: Deed) {
  match deed {
    :keep => {
      add_die(tab, "front", "Squint")
      press(tab, ["Back: Low moon", "Keep coin"])
    }
    :rename => rename_die(tab, "Front", "Squint", "Wink")
    :merge => {
      begin_merge(tab, "Front", "Wink", "Ring nose")
      press(tab, ["Merge dies"])
    }
    :unmerge => press(tab, ["Edit Ring nose", "Undo merge of Wink", "Dismiss"])
    :write_note => {
      press(tab, ["My coins", "Edit coin 13"])
      tab.type("Note", "Holed")
      press(tab, ["Save"])
    }
    :remove_coin => press(tab, ["Edit coin 13", "Remove this coin", "Done"])
    :remove_die => {
      open_die(tab, "Front", "Wink")
      press(tab, ["Remove this die"])
    }
    :start_series => {
      press(tab, ["More", "Start a new series"])
      tab.type("Name of the series", "Short cross")
      press(tab, ["Start", "Replace it"])
    }
  }
}

test "every kind of change is undone and redone to just what was saved" {
  set_time_limit(120s)
  tab = open_tab("/")
  var versions: List<Text> = [saved_text(tab)]
  for deed in Deed.all {
    carry_out(tab, deed)
    expect versions.last() != saved_text(tab)
    versions.push(saved_text(tab))
  }

  for version in reverse versions[..versions.size - 1] {
    press(tab, ["More", "Undo last change"])
    expect saved_text(tab) == version
  }

  for version in versions[1..] {
    press(tab, ["More", "Redo last change"])
    expect saved_text(tab) == version
  }
}

test "the notice of every change, undo and redo says so just when it wasn't saved" {
  set_time_limit(120s)
  tab = open_tab("/")
  is_full = each(false, true)
  tab.set_storage_full(is_full)
  for deed in Deed.all {
    carry_out(tab, deed)
    expect tab.has_text(css(".toast"), "couldn't be saved") == is_full
  }

  for button in ["Undo", "Redo"] {
    press(tab, [button])
    expect tab.has_text(css(".toast"), "couldn't be saved") == is_full
  }

  tab.reload()
  expect tab.browser_messages().has("Leave site?") == is_full
}

test "a tab that slept through another's coin doesn't lose it by an undo or a redo" {
  tab = open_tab("/")
  try_pair(tab, "Ring nose", "Low moon")
  press(tab, ["Keep coin"])
  button = each("Undo", "Redo")
  if button == "Redo" { press(tab, ["Undo"]) }
  change_unheard(tab, :keep(:known(cracked_crown), :known(broken_arm)))
  before = saved_text(tab)
  press(tab, [button])
  expect saved_text(tab) == before
}

test "a tab that slept through another's coin adds to it, and undoes only its own" {
  tab = open_tab("/")
  try_pair(tab, "Ring nose", "Low moon")
  change_unheard(tab, :keep(:known(cracked_crown), :known(broken_arm)))
  before = saved_text(tab)
  press(tab, ["Keep coin"])
  expect totals(tab) == "14 coins · 14 dies · 2 chains"
  press(tab, ["Undo"])
  expect saved_text(tab) == before
}

test "two tabs can't merge two dies into each other" {
  tab = open_tab("/")
  begin_merge(tab, "Front", "Long curl", "Cracked crown")
  change_unheard(tab, :merge(gone: cracked_crown, kept: long_curl))
  before = saved_text(tab)
  press(tab, ["Merge dies"])
  expect tab.is_visible("That can't be done, since the collection has changed.")
  expect saved_text(tab) == before
}
