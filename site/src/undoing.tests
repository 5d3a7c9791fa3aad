// Undo and Redo, and the notices that offer them.
import json
import test_tabs { open_tab }
import ./deeds { Deed, carry_out }
import ./helpers {
  begin_merge, drawn_lines, press, sample_lines, sample_totals, saved_text, totals, try_pair,
}
import ./rules/sample { sample_collection }

with test_tabs

test "every kind of change is undone and redone to just what was saved" {
  set_time_limit(120s)
  tab = open_tab("/")
  var versions: List<Text> = [json.encode(sample_collection())]
  for deed in Deed.all {
    carry_out(tab, deed)
    version = saved_text(tab) else panic("every change is saved")
    expect versions.last() != version
    versions.push(version)
  }

  for version in reverse versions[..versions.size - 1] {
    press(tab, ["More", "Undo last change"])
    expect saved_text(tab) == version
  }

  for version in versions[1..] {
    press(tab, ["More", "Redo last change"])
    expect saved_text(tab) == version
  }
}

test "changes are undone and redone in order, and only the latest has a notice" {
  tab = open_tab("/")
  for back in ["Broken arm", "Rim crack"] {
    try_pair(tab, "Ring nose", back)
    press(tab, ["Keep coin"])
  }

  press(tab, ["Undo"])
  expect totals(tab) == "13 coins · 14 dies · 3 chains"
  press(tab, ["More", "Undo last change"])
  expect tab.is_visible("Undone: Kept coin No. 13.") and totals(tab) == sample_totals
  tab.click("Redo")
  expect tab.is_visible("Kept coin No. 13.")
  expect drawn_lines(tab) == (sample_lines + ["Ring nose + Broken arm"]).sorted()
}

test "each notice says what its change did, and what Undo has undone" {
  tab = open_tab("/")
  press(tab, ["My coins", "Edit coin 5"])
  tab.type("Note", "Holed")
  press(tab, ["Save"])
  expect tab.is_visible("Saved the note on coin No. 5.")
  press(tab, ["Edit coin 5", "Remove this coin", "Remove it"])
  expect tab.is_visible("Removed coin No. 5.")
  press(tab, ["Done", "Front: Ring nose", "Edit Ring nose", "Remove this die"])
  expect tab.is_visible("Removed Ring nose.")
  begin_merge(tab, "Front", "Chipped crown", "Cracked crown")
  press(tab, ["Merge dies"])
  expect tab.is_visible("Merged Chipped crown into Cracked crown.")
  press(tab, ["Dismiss", "More", "Start a new series"])
  tab.type("Name of the series", " Short cross ")
  press(tab, ["Start", "Replace it"])
  expect tab.is_visible("Opened Short cross.")
  press(tab, ["Undo"])
  expect tab.is_visible("Undone: Opened Short cross.")
  expect totals(tab) == "11 coins · 12 dies · 2 chains"
}

test "only the last hundred changes can be undone" {
  set_time_limit(300s)
  tab = open_tab("/")
  for _ in 0..101 {
    press(tab, ["Front: Ring nose", "Back: Low moon", "Keep coin"])
  }

  for _ in 0..100 { press(tab, ["More", "Undo last change"]) }
  expect totals(tab) == "13 coins · 14 dies · 2 chains"
  press(tab, ["More"])
  expect tab.is_disabled("Undo last change")
}
