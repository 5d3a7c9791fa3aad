// Remove this coin asks first.
import json
import test_tabs { css, open_tab }
import ./helpers { open_phone, press, sample_totals, tap, text_of, totals }
import ./rules/sample { sample_collection }

with test_tabs

const question = "dialog.confirm :is(h2, p)"

test "a no returns to what was typed, and a yes removes the coin, with Undo" {
  set_time_limit(120s)
  tab = open_phone(width: 360, height: 640)
  press(tab, ["My coins", "Edit coin 1"])
  tab.type("Note", "Sold")
  press(tab, ["Remove this coin"])
  expect text_of(tab, question)
    == "Remove coin No. 1? | Cracked crown + Broken arm, with the note “Grandad's, worn smooth”."
  press(tab, ["Leave it"])
  expect tab.value("Note") == "Sold" and tab.stored(:unsent, "collection") is none

  press(tab, ["Remove this coin", "Remove it"])
  expect totals(tab) == "11 coins · 14 dies · 3 chains" and tab.is_visible("Edit coin 2")
  press(tab, ["Undo"])
  expect tab.stored(:unsent, "collection") == json.encode(sample_collection())
}

test "a double tap only asks, and the question goes if another tab changes the note" {
  set_time_limit(120s)
  (first, second) = (open_phone(width: 360, height: 640), open_tab("/"))
  for tab in [first, second] { press(tab, ["My coins", "Edit coin 3"]) }
  tap(first, "Remove this coin", 2)
  expect first.is_visible("Remove coin No. 3?") and totals(first) == sample_totals

  second.type("Note", "Keep")
  press(second, ["Save"])
  expect first.count(css("dialog")) == 0
  press(first, ["My coins", "Edit coin 3"])
  expect first.value("Note") == "Keep"
}
