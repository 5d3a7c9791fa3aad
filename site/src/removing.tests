// Remove this coin asks first.
import json
import test_tabs { BrowserTab, css, open_tab, wait }
import ./helpers {
  expect_on_screen, expect_thumb_sized, open_small_phone, press, question, sample_totals,
  saved_text, screens, store, text_of, totals,
}
import ./rules/sample { sample_collection }

with test_tabs

test "a no returns to what was typed, and a yes removes the coin, with Undo" {
  set_time_limit(120s)
  tab = open_small_phone()
  press(tab, ["My coins", "Edit coin 1"])
  tab.type("Note", "Sold")
  press(tab, ["Remove this coin"])
  expect text_of(tab, question)
    == "Remove coin No. 1? | Cracked crown + Broken arm, with the note “Grandad's, worn smooth”."
  press(tab, ["Leave it"])
  expect tab.value("Note") == "Sold" and saved_text(tab) is none

  press(tab, ["Remove this coin", "Remove it"])
  expect totals(tab) == "11 coins · 14 dies · 3 chains" and tab.is_visible("Edit coin 2")
  press(tab, ["Undo"])
  expect saved_text(tab) == json.encode(sample_collection())
}

test "Escape answers no, and a coin with no note is said to have none" {
  tab = open_tab("/")
  press(tab, ["My coins", "Edit coin 7"])
  tab.type("Note", "Sold")
  press(tab, ["Remove this coin"])
  expect text_of(tab, question) == "Remove coin No. 7? | Long curl + Low moon, with no note."
  tab.press("escape")
  expect text_of(tab, question) == "" and tab.value("Note") == "Sold"
  expect totals(tab) == sample_totals
}

fn ask_about_long_note() -> BrowserTab {
  var owned = sample_collection()
  owned.write_note(1, "W".repeat(600))
  tab = open_small_phone()
  store(tab, owned)
  press(tab, ["My coins", "Edit coin 1", "Remove this coin"])
  tab
}

test "a double tap doesn't answer, even where the yes comes up under the thumb" {
  set_time_limit(120s)
  tab = ask_about_long_note()
  yes = tab.bounding_box("Remove it")
  press(tab, ["Leave it"])
  button = tab.bounding_box("Remove this coin")
  tab.point_at("Remove this coin", yes.x + yes.width / 2.0 - button.x, 8.0)
  for _ in 0..2 {
    tab.pointer_down()
    tab.pointer_up()
    wait(300ms)
  }

  expect tab.is_visible("Remove coin No. 1?") and totals(tab) == sample_totals
  tab.pointer_down()
  tab.pointer_up()
  expect totals(tab) == "11 coins · 14 dies · 3 chains"
}

test "the question and its buttons fit any screen, however long the note" {
  set_time_limit(120s)
  tab = ask_about_long_note()
  for (width, height) in screens {
    tab.resize(width, height)
    expect not tab.overflows_horizontally(css("dialog.confirm, {question}"))
    expect_on_screen(tab, "dialog.confirm :is(h2, button)")
    expect_thumb_sized(tab, "dialog.confirm button")
  }
}
