// Undo and redo, and changes that are made by a tab that has missed another's save.
import json
import test_tabs { BrowserTab, css, open_tab, wait }
import ./helpers {
  add_die, begin_merge, change_elsewhere, open_die, press, refusal, saved_collection, saved_text,
  store_text, totals, try_pair,
}
import ./rules/builders { sample_id }
import ./rules/coins { Correction }
import ./rules/dies { Telltale }
import ./rules/sample { sample_collection }

with test_tabs

const cracked_crown = sample_id("Cracked crown")
const broken_arm = sample_id("Broken arm")
const long_curl = sample_id("Long curl")

// In this order, each has something to act on.
type Deed =
  | keep
  | rename
  | merge
  | unmerge
  | write_note
  | correct
  | remove_coin
  | remove_die
  | start_series

// Takes every step but the last, and returns the button for that.
fn prepare(tab: BrowserTab, deed: Deed) -> Text {
  match deed {
    :keep => {
      add_die(tab, "front", "Squint")
      press(tab, ["Back: Low moon"])
      "Keep coin"
    }
    :rename => {
      open_die(tab, "Front", "Squint")
      press(tab, ["Rename"])
      tab.type("Name", "Wink")
      "Save"
    }
    :merge => {
      begin_merge(tab, "Front", "Wink", "Ring nose")
      "Merge dies"
    }
    :unmerge => {
      press(tab, ["Edit Ring nose"])
      "Undo merge of Wink"
    }
    :write_note => {
      press(tab, ["Dismiss", "My coins", "Edit coin 13"])
      tab.type("Note", "Holed")
      "Save"
    }
    :correct => {
      press(tab, ["Edit coin 13", "Change back", css("[role=option] strong", text: "Rim crack")])
      "Save"
    }
    :remove_coin => {
      press(tab, ["Edit coin 13", "Remove this coin"])
      "Remove it"
    }
    :remove_die => {
      press(tab, ["Done"])
      open_die(tab, "Front", "Wink")
      "Remove this die"
    }
    :start_series => {
      press(tab, ["More", "Start a new series"])
      tab.type("Name of the series", "Short cross")
      press(tab, ["Start"])
      "Replace it"
    }
  }
}

fn carry_out(tab: BrowserTab, deed: Deed) { press(tab, [prepare(tab, deed)]) }

test "every kind of change is undone and redone to just what was saved" {
  set_time_limit(120s)
  tab = open_tab("/")
  var versions: List<Text> = [json.encode(sample_collection())]
  for deed in Deed.all {
    carry_out(tab, deed)
    version = saved_text(tab) else panic("every change is saved")
    expect versions.last() != version
    versions.push(version)
  }

  for version in reverse versions[..versions.size - 1] {
    press(tab, ["More", "Undo last change"])
    expect saved_text(tab) == version
  }

  for version in versions[1..] {
    press(tab, ["More", "Redo last change"])
    expect saved_text(tab) == version
  }
}

test "the notice of every change, undo and redo says so just when it wasn't saved" {
  set_time_limit(120s)
  tab = open_tab("/")
  is_full = each(false, true)
  tab.set_storage_full(is_full)
  for deed in Deed.all {
    carry_out(tab, deed)
    expect tab.has_text(css(".toast"), "couldn't be saved") == is_full
  }

  for button in ["Undo", "Redo"] {
    press(tab, [button])
    expect tab.has_text(css(".toast"), "couldn't be saved") == is_full
  }

  tab.reload()
  expect tab.browser_messages().has("Leave site?") == is_full
}

test "a tab that slept through another's coin doesn't lose it by an undo or a redo" {
  tab = open_tab("/")
  try_pair(tab, "Ring nose", "Low moon")
  press(tab, ["Keep coin"])
  button = each("Undo", "Redo")
  if button == "Redo" { press(tab, ["Undo"]) }
  theirs =
    change_elsewhere(tab, [:keep(:known(cracked_crown), :known(broken_arm))], is_heard: false)
  press(tab, [button])
  expect saved_text(tab) == theirs
}

test "a tab that slept through another's coin adds to it, and undoes only its own" {
  tab = open_tab("/")
  try_pair(tab, "Ring nose", "Low moon")
  theirs =
    change_elsewhere(tab, [:keep(:known(cracked_crown), :known(broken_arm))], is_heard: false)
  press(tab, ["Keep coin"])
  expect totals(tab) == "14 coins · 14 dies · 2 chains"
  press(tab, ["Undo"])
  expect saved_text(tab) == theirs
}

test "two tabs can't merge two dies into each other" {
  tab = open_tab("/")
  begin_merge(tab, "Front", "Long curl", "Cracked crown")
  theirs = change_elsewhere(tab, [:merge(gone: cracked_crown, kept: long_curl)], is_heard: false)
  press(tab, ["Merge dies"])
  expect tab.is_visible(refusal)
  expect saved_text(tab) == theirs
}

test "no change that's begun on one collection lands on another that has the same numbers" {
  set_time_limit(120s)
  tab = open_tab("/")
  at = each(0..Deed.all.size)
  for deed in Deed.all[..at] { carry_out(tab, deed) }
  button = prepare(tab, Deed.all[at])

  differing = each(`"series":"`, `"name":"`)
  other = json.encode(saved_collection(tab)).replace(differing, "{differing}Other ")
  store_text(tab, other, is_heard: each(true, false))
  wait(1s)
  if tab.is_visible(button) and tab.is_enabled(button) { press(tab, [button]) }
  expect saved_text(tab) == other
  expect tab.count(css(".marker:not(.fresh)[aria-pressed=true]")) == 0
}

test "any change to a coin or a die goes ahead if another tab has changed something else" {
  set_time_limit(120s)
  tab = open_tab("/")
  for deed in Deed.all.filter(it => it != :start_series) {
    button = prepare(tab, deed)
    theirs = change_elsewhere(tab, [:correct(1, Correction { note: deed.name })], is_heard: false)
    press(tab, [button])
    expect saved_text(tab) != theirs
  }
}

test "a refused coin or name leaves what was sketched, to try again" {
  tab = open_tab("/")
  add_die(tab, "back", "Halo")
  press(tab, ["Front: Long curl"])
  change_elsewhere(tab, [:merge(gone: long_curl, kept: cracked_crown)], is_heard: false)
  press(tab, ["Keep coin"])
  expect tab.is_visible("Edit Halo") and tab.is_visible("Now tap its front die.")

  press(tab, ["Front: Ring nose", "Edit Ring nose", "Rename"])
  tab.type("Name", "Squint")
  change_elsewhere(tab, [:rename(cracked_crown, Telltale { name: "Squint" })], is_heard: false)
  press(tab, ["Save"])
  expect tab.value("Name") == "Squint"
}
