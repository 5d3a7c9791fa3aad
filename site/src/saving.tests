import json
import test_tabs { css, open_tab }
import ./helpers {
  add_die, begin_merge, drawn_lines, open_die, press, restore, sample_lines, sample_totals,
  saved_text, store_text, text_of, totals, try_pair,
}
import ./rules/builders { fresh }
import ./rules/collection { Collection }
import ./rules/sample { sample_collection }

with test_tabs

test "a new series replaces the collection only after a yes" {
  tab = open_tab("/")
  press(tab, ["More", "Start a new series"])
  tab.type("Name of the series", "Short cross")
  press(tab, ["Start", "Leave it"])
  expect totals(tab) == sample_totals
  press(tab, ["Start", "Replace it"])
  expect totals(tab) == "0 coins · 0 dies · 0 chains" and tab.is_visible("Short cross")
  add_die(tab, "front", "Squint")
  add_die(tab, "back", "Halo")
  press(tab, ["Keep coin"])
  expect totals(tab) == "1 coin · 2 dies · 1 chain" and drawn_lines(tab) == ["Squint + Halo"]
}

test "a backup carries the collection to another device, merges and all" {
  home = open_tab("/")
  begin_merge(home, "Front", "Chipped crown", "Cracked crown")
  press(home, ["Merge dies", "Dismiss", "More", "Back up or restore", "Save a backup"])

  phone = open_tab("/", browser: "phone")
  restore(phone, home.downloads()[0].text())
  press(phone, ["Replace it"])
  expect totals(phone) == "12 coins · 13 dies · 2 chains"
  open_die(phone, "Front", "Cracked crown")
  press(phone, ["Undo merge of Chipped crown"])
  expect drawn_lines(phone) == sample_lines
}

test "the question before a restore says what the backup holds, and a no changes nothing" {
  var backup = Collection("Short cross")
  held = each("0 coins", "1 coin")
  if held == "1 coin" { _ = backup.keep(fresh("Squint"), fresh("Halo")) }

  tab = open_tab("/")
  restore(tab, json.encode(backup))
  expect text_of(tab, "dialog.confirm p")
    == "The backup holds Short cross, with {held}. "
      + "Pennies of King Aldric, with 12 coins, will be gone unless you have a backup."
  press(tab, ["Leave it"])
  expect totals(tab) == sample_totals and saved_text(tab) is none
}

test "the question before a new series names only the collection that will go" {
  tab = open_tab("/")
  press(tab, ["More", "Start a new series"])
  tab.type("Name of the series", "Short cross")
  press(tab, ["Start"])
  expect text_of(tab, "dialog.confirm p")
    == "Pennies of King Aldric, with 12 coins, will be gone unless you have a backup."
}

test "a backup whose coins have two fronts is refused" {
  tab = open_tab("/")
  press(tab, ["More", "Back up or restore", "Save a backup"])
  damaged = tab.downloads()[0].text().replace(`"side":"back"`, `"side":"front"`)
  tab.add_file("backup.json", "application/json", damaged.bytes)
  tab.type("Restore a backup", "backup.json")
  expect tab.is_visible("That isn't a sound backup, so nothing was changed.")
  expect totals(tab) == sample_totals
}

test "a trial that's dismissed or abandoned leaves what's saved just as it was" {
  tab = open_tab("/")
  try_pair(tab, "Ring nose", "Low moon")
  press(tab, ["Keep coin"])
  before = saved_text(tab)
  add_die(tab, "front", "Squint")
  press(tab, ["Back: Rim crack"])
  if each(true, false) { tab.click("Dismiss") } else { tab.reload() }
  expect before is not none and saved_text(tab) == before
}

test "the page says so when what's saved can't be read" {
  tab = open_tab("/")
  store_text(tab, "torn")
  tab.reload()
  expect tab.is_visible("Your saved collection couldn't be read, so this is the sample.")
}

test "saved data with a die merged into itself isn't opened, and outlasts the next save" {
  tab = open_tab("/")
  begin_merge(tab, "Front", "Chipped crown", "Cracked crown")
  press(tab, ["Merge dies"])
  sound = saved_text(tab) else panic("the merge was saved")
  damaged = sound.replace(`"merged_into":1`, `"merged_into":9`)
  store_text(tab, damaged)
  tab.reload()
  expect tab.is_visible("Your saved collection couldn't be read, so this is the sample.")
  try_pair(tab, "Ring nose", "Low moon")
  press(tab, ["Keep coin"])
  expect tab.stored(:unsent, "collection.unread") == damaged
}

test "a coin that couldn't be saved is warned of, and is saved with the next one" {
  tab = open_tab("/")
  tab.set_storage_full(true)
  try_pair(tab, "Ring nose", "Low moon")
  press(tab, ["Keep coin"])
  expect tab.is_visible("This browser couldn't save your last change. Back up from More.")
  expect totals(tab) == "13 coins · 14 dies · 2 chains"
  tab.set_storage_full(false)
  try_pair(tab, "Ring nose", "Rim crack")
  press(tab, ["Keep coin"])
  expect tab.count(css(".problem")) == 0
  tab.reload()
  expect totals(tab) == "14 coins · 14 dies · 1 chain"
}

test "a note that couldn't be saved isn't called saved, and a reload asks first" {
  tab = open_tab("/")
  tab.set_storage_full(true)
  press(tab, ["My coins", "Edit coin 7"])
  tab.type("Note", "Holed")
  press(tab, ["Save"])
  expect tab.has_text(css(".toast"), "That change couldn't be saved.")
  tab.reload()
  expect tab.browser_messages() == ["Leave site?"]
}

test "a collection that can't be read can be saved to a file, before and after the next save" {
  tab = open_tab("/")
  store_text(tab, "torn")
  press(tab, ["More", "Back up or restore"])
  expect not tab.is_visible("Save a backup")
  press(tab, ["Save unread copy 1", "Done"])
  try_pair(tab, "Ring nose", "Low moon")
  press(tab, ["Keep coin"])

  store_text(tab, "burnt")
  try_pair(tab, "Ring nose", "Low moon")
  press(tab, ["Keep coin", "More", "Back up or restore"])
  expect tab.is_visible("Save a backup")
  press(tab, ["Save unread copy 1", "Save unread copy 2"])
  expect tab.downloads().map(file => file.text()) == ["torn", "torn", "burnt"]
}

test "a coin that couldn't be saved can be backed up, even if what's saved can't be read" {
  tab = open_tab("/")
  if each(false, true) { store_text(tab, "torn") }
  tab.set_storage_full(true)
  try_pair(tab, "Ring nose", "Low moon")
  press(tab, ["Keep coin", "More", "Back up or restore", "Save a backup"])
  expect json.decode<Collection>(tab.downloads()[0].text()).coins.size == 13
}

test "a backup that has no number left for another coin is refused" {
  tab = open_tab("/")
  sound = json.encode(sample_collection())
  restore(tab, sound.replace(`"next_coin":13`, "\"next_coin\":{Int.max_value()}"))
  expect tab.is_visible("That isn't a sound backup, so nothing was changed.")
}
