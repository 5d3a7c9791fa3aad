// Replacing the whole collection, with a backup or with a new series.
import json
import test_tabs { open_tab }
import ./helpers {
  add_die, begin_merge, drawn_lines, open_die, press, restore, sample_lines, sample_totals,
  saved_text, text_of, totals,
}
import ./rules/builders { fresh }
import ./rules/collection { Collection }
import ./rules/sample { sample_collection }

with test_tabs

test "a new series replaces the collection only after a yes" {
  tab = open_tab("/")
  press(tab, ["More", "Start a new series"])
  tab.type("Name of the series", "Short cross")
  press(tab, ["Start", "Leave it"])
  expect totals(tab) == sample_totals
  press(tab, ["Start", "Replace it"])
  expect totals(tab) == "0 coins · 0 dies · 0 chains" and tab.is_visible("Short cross")
  add_die(tab, "front", "Squint")
  add_die(tab, "back", "Halo")
  press(tab, ["Keep coin"])
  expect totals(tab) == "1 coin · 2 dies · 1 chain" and drawn_lines(tab) == ["Squint + Halo"]
}

test "the question before a new series names only the collection that will go" {
  tab = open_tab("/")
  press(tab, ["More", "Start a new series"])
  tab.type("Name of the series", "Short cross")
  press(tab, ["Start"])
  expect text_of(tab, "dialog.confirm p")
    == "Pennies of King Aldric, with 12 coins, will be gone unless you have a backup."
}

test "a backup carries the collection to another device, merges and all" {
  home = open_tab("/")
  begin_merge(home, "Front", "Chipped crown", "Cracked crown")
  press(home, ["Merge dies", "Dismiss", "More", "Back up or restore", "Save a backup"])

  phone = open_tab("/", browser: "phone")
  restore(phone, home.downloads()[0].text())
  press(phone, ["Replace it"])
  expect totals(phone) == "12 coins · 13 dies · 2 chains"
  open_die(phone, "Front", "Cracked crown")
  press(phone, ["Undo merge of Chipped crown"])
  expect drawn_lines(phone) == sample_lines
}

test "the question before a restore says what the backup holds, and a no changes nothing" {
  var backup = Collection("Short cross")
  held = each("0 coins", "1 coin")
  if held == "1 coin" { _ = backup.keep(fresh("Squint"), fresh("Halo")) }

  tab = open_tab("/")
  restore(tab, json.encode(backup))
  expect text_of(tab, "dialog.confirm p")
    == "The backup holds Short cross, with {held}. "
      + "Pennies of King Aldric, with 12 coins, will be gone unless you have a backup."
  press(tab, ["Leave it"])
  expect totals(tab) == sample_totals and saved_text(tab) is none
}

test "a backup whose coins have two fronts is refused" {
  tab = open_tab("/")
  press(tab, ["More", "Back up or restore", "Save a backup"])
  damaged = tab.downloads()[0].text().replace(`"side":"back"`, `"side":"front"`)
  tab.add_file("backup.json", "application/json", damaged.bytes)
  tab.type("Restore a backup", "backup.json")
  expect tab.is_visible("That isn't a sound backup, so nothing was changed.")
  expect totals(tab) == sample_totals
}

test "a backup that has no number left for another coin is refused" {
  tab = open_tab("/")
  sound = json.encode(sample_collection())
  restore(tab, sound.replace(`"next_coin":13`, "\"next_coin\":{Int.max_value()}"))
  expect tab.is_visible("That isn't a sound backup, so nothing was changed.")
}
