// Undo last change and Redo.
import json
import test_tabs { open_tab }
import ./deeds { Deed, carry_out }
import ./helpers { drawn_lines, press, sample_lines, sample_totals, saved_text, totals, try_pair }
import ./rules/sample { sample_collection }

with test_tabs

test "every kind of change is undone and redone to just what was saved" {
  set_time_limit(120s)
  tab = open_tab("/")
  var versions: List<Text> = [json.encode(sample_collection())]
  for deed in Deed.all {
    carry_out(tab, deed)
    version = saved_text(tab) else panic("every change is saved")
    expect versions.last() != version
    versions.push(version)
  }

  for version in reverse versions[..versions.size - 1] {
    press(tab, ["More", "Undo last change"])
    expect saved_text(tab) == version
  }

  for version in versions[1..] {
    press(tab, ["More", "Redo last change"])
    expect saved_text(tab) == version
  }
}

test "changes are undone and redone in order, and only the latest has a notice" {
  tab = open_tab("/")
  for back in ["Broken arm", "Rim crack"] {
    try_pair(tab, "Ring nose", back)
    press(tab, ["Keep coin"])
  }

  press(tab, ["Undo"])
  expect totals(tab) == "13 coins · 14 dies · 3 chains"
  press(tab, ["More", "Undo last change"])
  expect tab.is_visible("Undone: Kept coin No. 13.") and totals(tab) == sample_totals
  tab.click("Redo")
  expect tab.is_visible("Kept coin No. 13.")
  expect drawn_lines(tab) == (sample_lines + ["Ring nose + Broken arm"]).sorted()
}
