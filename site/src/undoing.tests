// Undo last change and Redo.
import json
import test_tabs { css, open_tab }
import ./deeds { Deed, carry_out }
import ./helpers { press, saved_text }
import ./rules/sample { sample_collection }

with test_tabs

test "every kind of change is undone and redone to just what was saved" {
  set_time_limit(120s)
  tab = open_tab("/")
  var versions: List<Text> = [json.encode(sample_collection())]
  for deed in Deed.all {
    carry_out(tab, deed)
    version = saved_text(tab) else panic("every change is saved")
    expect versions.last() != version
    versions.push(version)
  }

  for version in reverse versions[..versions.size - 1] {
    press(tab, ["More", "Undo last change"])
    expect saved_text(tab) == version
  }

  for version in versions[1..] {
    press(tab, ["More", "Redo last change"])
    expect saved_text(tab) == version
  }
}

test "the notice of every change, undo and redo says so just when it wasn't saved" {
  set_time_limit(120s)
  tab = open_tab("/")
  is_full = each(false, true)
  tab.set_storage_full(is_full)
  for deed in Deed.all {
    carry_out(tab, deed)
    expect tab.has_text(css(".toast"), "couldn't be saved") == is_full
  }

  for button in ["Undo", "Redo"] {
    press(tab, [button])
    expect tab.has_text(css(".toast"), "couldn't be saved") == is_full
  }

  tab.reload()
  expect tab.browser_messages().has("Leave site?") == is_full
}
