// What's saved, and what the page does when that can't be read or written.
import json
import test_tabs { css, open_tab }
import ./deeds { Deed, carry_out }
import ./helpers { add_die, begin_merge, press, saved_text, store_text, totals, try_pair }
import ./rules/collection { Collection }

with test_tabs

test "a trial that's dismissed or abandoned leaves what's saved just as it was" {
  tab = open_tab("/")
  try_pair(tab, "Ring nose", "Low moon")
  press(tab, ["Keep coin"])
  before = saved_text(tab)
  add_die(tab, "front", "Squint")
  press(tab, ["Back: Rim crack"])
  if each(true, false) { tab.click("Dismiss") } else { tab.reload() }
  expect before is not none and saved_text(tab) == before
}

test "the page says so when what's saved can't be read" {
  tab = open_tab("/")
  store_text(tab, "torn")
  tab.reload()
  expect tab.is_visible("Your saved collection couldn't be read, so this is the sample.")
}

test "saved data with a die merged into itself isn't opened, and outlasts the next save" {
  tab = open_tab("/")
  begin_merge(tab, "Front", "Chipped crown", "Cracked crown")
  press(tab, ["Merge dies"])
  sound = saved_text(tab) else panic("the merge was saved")
  damaged = sound.replace(`"merged_into":1`, `"merged_into":9`)
  store_text(tab, damaged)
  tab.reload()
  expect tab.is_visible("Your saved collection couldn't be read, so this is the sample.")
  try_pair(tab, "Ring nose", "Low moon")
  press(tab, ["Keep coin"])
  expect tab.stored(:unsent, "collection.unread") == damaged
}

test "a coin that couldn't be saved is warned of, and is saved with the next one" {
  tab = open_tab("/")
  tab.set_storage_full(true)
  try_pair(tab, "Ring nose", "Low moon")
  press(tab, ["Keep coin"])
  expect tab.is_visible("This browser couldn't save your last change. Back up from More.")
  expect totals(tab) == "13 coins · 14 dies · 2 chains"
  tab.set_storage_full(false)
  try_pair(tab, "Ring nose", "Rim crack")
  press(tab, ["Keep coin"])
  expect tab.count(css(".problem")) == 0
  tab.reload()
  expect totals(tab) == "14 coins · 14 dies · 1 chain"
}

test "a note that couldn't be saved isn't called saved, and a reload asks first" {
  tab = open_tab("/")
  tab.set_storage_full(true)
  press(tab, ["My coins", "Edit coin 7"])
  tab.type("Note", "Holed")
  press(tab, ["Save"])
  expect tab.has_text(css(".toast"), "That change couldn't be saved.")
  tab.reload()
  expect tab.browser_messages() == ["Leave site?"]
}

test "a collection that can't be read can be saved to a file, before and after the next save" {
  tab = open_tab("/")
  store_text(tab, "torn")
  press(tab, ["More", "Back up or restore"])
  expect not tab.is_visible("Save a backup")
  press(tab, ["Save unread copy 1", "Done"])
  try_pair(tab, "Ring nose", "Low moon")
  press(tab, ["Keep coin"])

  store_text(tab, "burnt")
  try_pair(tab, "Ring nose", "Low moon")
  press(tab, ["Keep coin", "More", "Back up or restore"])
  expect tab.is_visible("Save a backup")
  press(tab, ["Save unread copy 1", "Save unread copy 2"])
  expect tab.downloads().map(file => file.text()) == ["torn", "torn", "burnt"]
}

test "a coin that couldn't be saved can be backed up, even if what's saved can't be read" {
  tab = open_tab("/")
  if each(false, true) { store_text(tab, "torn") }
  tab.set_storage_full(true)
  try_pair(tab, "Ring nose", "Low moon")
  press(tab, ["Keep coin", "More", "Back up or restore", "Save a backup"])
  expect json.decode<Collection>(tab.downloads()[0].text()).coins.size == 13
}

test "the notice of every change, undo and redo says so just when it wasn't saved" {
  set_time_limit(120s)
  tab = open_tab("/")
  is_full = each(false, true)
  tab.set_storage_full(is_full)
  for deed in Deed.all {
    carry_out(tab, deed)
    expect tab.has_text(css(".toast"), "couldn't be saved") == is_full
  }

  for button in ["Undo", "Redo"] {
    press(tab, [button])
    expect tab.has_text(css(".toast"), "couldn't be saved") == is_full
  }

  tab.reload()
  expect tab.browser_messages().has("Leave site?") == is_full
}
