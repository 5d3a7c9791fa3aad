// Removing a coin, which asks first, and a die that has none left.
import json
import test_tabs { css, open_tab }
import ./helpers {
  ask_about_long_note, drawn_lines, expect_on_screen, expect_thumb_sized, open_die,
  open_small_phone, press, question, sample_lines, sample_totals, saved_text, screens, text_of,
  totals, try_pair, verdict,
}
import ./rules/sample { sample_collection }

with test_tabs

test "a no returns to what was typed, and a yes removes the coin, with Undo" {
  set_time_limit(120s)
  tab = open_small_phone()
  press(tab, ["My coins", "Edit coin 1"])
  tab.type("Note", "Sold")
  press(tab, ["Remove this coin"])
  expect text_of(tab, question)
    == "Remove coin No. 1? | Cracked crown + Broken arm, with the note “Grandad's, worn smooth”."
  press(tab, ["Leave it"])
  expect tab.value("Note") == "Sold" and saved_text(tab) is none

  press(tab, ["Remove this coin", "Remove it"])
  expect totals(tab) == "11 coins · 14 dies · 3 chains" and tab.is_visible("Edit coin 2")
  press(tab, ["Undo"])
  expect saved_text(tab) == json.encode(sample_collection())
}

test "Escape answers no, and a coin with no note is said to have none" {
  tab = open_tab("/")
  press(tab, ["My coins", "Edit coin 7"])
  tab.type("Note", "Sold")
  press(tab, ["Remove this coin"])
  expect text_of(tab, question) == "Remove coin No. 7? | Long curl + Low moon, with no note."
  tab.press("escape")
  expect text_of(tab, question) == "" and tab.value("Note") == "Sold"
  expect totals(tab) == sample_totals
}

test "the question and its buttons fit any screen, however long the note" {
  set_time_limit(120s)
  tab = ask_about_long_note()
  for (width, height) in screens {
    tab.resize(width, height)
    expect not tab.overflows_horizontally(css("dialog.confirm, {question}"))
    expect_on_screen(tab, "dialog.confirm :is(h2, button)")
    expect_thumb_sized(tab, "dialog.confirm button")
  }
}

test "removing a coin can break a chain in two, and Undo mends it" {
  tab = open_tab("/")
  press(tab, ["My coins", "Edit coin 4", "Remove this coin", "Remove it"])
  expect totals(tab) == "11 coins · 14 dies · 4 chains"
  expect drawn_lines(tab) == sample_lines.filter(line => line != "Split chin + Low moon")
  press(tab, ["Undo"])
  expect drawn_lines(tab) == sample_lines
}

test "a die outlives its last coin, is no chain to bridge to, and can then be removed" {
  tab = open_tab("/")
  open_die(tab, "Front", "Ring nose")
  expect not tab.is_visible("Remove this die")
  press(tab, [
    "Done", "Dismiss", "My coins", "Edit coin 5", "Remove this coin", "Remove it", "Done",
  ])

  expect text_of(tab, ".band.loose") == "No coin yet"
  try_pair(tab, "Ring nose", "Low moon")
  expect verdict(tab) == "New pairing | Adds a die to Chain B, making 8 dies."
  press(tab, ["Edit Ring nose", "Remove this die"])
  expect totals(tab) == "11 coins · 13 dies · 3 chains" and tab.is_disabled("Keep coin")
}

test "a die that's removed is picked again when that's undone" {
  tab = open_tab("/")
  press(tab, ["My coins", "Edit coin 5", "Remove this coin", "Remove it", "Done"])
  press(tab, ["Front: Ring nose", "Edit Ring nose", "Remove this die"])
  expect text_of(tab, ".slot bdi") == ""
  press(tab, ["Undo"])
  expect text_of(tab, ".slot bdi") == "Ring nose"
}
