// Remove this coin asks first.
import json
import test_tabs { BrowserTab, css, open_tab, wait }
import ./helpers {
  change_elsewhere, expect_on_screen, expect_thumb_sized, has_sheet, open_small_phone, press,
  sample_totals, saved_text, screens, store, tap, text_of, totals,
}
import ./rules/builders { sample_id }
import ./rules/changes { Change }
import ./rules/coins { Correction }
import ./rules/dies { Telltale }
import ./rules/sample { sample_collection }

with test_tabs

const question = "dialog.confirm :is(h2, p)"

test "a no returns to what was typed, and a yes removes the coin, with Undo" {
  set_time_limit(120s)
  tab = open_small_phone()
  press(tab, ["My coins", "Edit coin 1"])
  tab.type("Note", "Sold")
  press(tab, ["Remove this coin"])
  expect text_of(tab, question)
    == "Remove coin No. 1? | Cracked crown + Broken arm, with the note “Grandad's, worn smooth”."
  press(tab, ["Leave it"])
  expect tab.value("Note") == "Sold" and saved_text(tab) is none

  press(tab, ["Remove this coin", "Remove it"])
  expect totals(tab) == "11 coins · 14 dies · 3 chains" and tab.is_visible("Edit coin 2")
  press(tab, ["Undo"])
  expect saved_text(tab) == json.encode(sample_collection())
}

test "a double tap only asks, and the question goes if another tab changes the note" {
  set_time_limit(120s)
  (first, second) = (open_small_phone(), open_tab("/"))
  for tab in [first, second] { press(tab, ["My coins", "Edit coin 3"]) }
  tap(first, "Remove this coin", 2)
  expect first.is_visible("Remove coin No. 3?") and totals(first) == sample_totals

  second.type("Note", "Keep")
  press(second, ["Save"])
  expect not has_sheet(first)
  press(first, ["My coins", "Edit coin 3"])
  expect first.value("Note") == "Keep"
}

test "a yes removes nothing if another tab has changed that coin in any way, heard or not" {
  set_time_limit(120s)
  (cracked_crown, long_curl) = (sample_id("Cracked crown"), sample_id("Long curl"))
  (broken_arm, hollow_heart) = (sample_id("Broken arm"), sample_id("Hollow heart"))
  tab = open_tab("/")
  change_elsewhere(tab, [:merge(broken_arm, hollow_heart)])
  press(tab, ["My coins", "Edit coin 1", "Remove this coin"])
  expect tab.has_text(css(question), "Cracked crown + Hollow heart")

  change = each(
    Change.correct(1, Correction { note: "Keep" }),
    Change.correct(1, Correction { note: "Grandad's, worn smooth", front: long_curl }),
    Change.rename(cracked_crown, Telltale { name: "Squint" }),
    Change.rename(hollow_heart, Telltale { name: "Halo" }),
    Change.merge(cracked_crown, long_curl),
    Change.unmerge(broken_arm),
  )
  theirs = change_elsewhere(tab, [change], is_heard: each(true, false))
  if tab.is_visible("Remove it") { press(tab, ["Remove it"]) }
  expect saved_text(tab) == theirs
}

test "Escape answers no, and a coin with no note is said to have none" {
  tab = open_tab("/")
  press(tab, ["My coins", "Edit coin 7"])
  tab.type("Note", "Sold")
  press(tab, ["Remove this coin"])
  expect text_of(tab, question) == "Remove coin No. 7? | Long curl + Low moon, with no note."
  tab.press("escape")
  expect text_of(tab, question) == "" and tab.value("Note") == "Sold"
  expect totals(tab) == sample_totals
}

fn ask_about_long_note() -> BrowserTab {
  var owned = sample_collection()
  owned.write_note(1, "W".repeat(600))
  tab = open_small_phone()
  store(tab, owned)
  press(tab, ["My coins", "Edit coin 1", "Remove this coin"])
  tab
}

test "a double tap doesn't answer, even where the yes comes up under the thumb" {
  set_time_limit(120s)
  tab = ask_about_long_note()
  yes = tab.bounding_box("Remove it")
  press(tab, ["Leave it"])
  button = tab.bounding_box("Remove this coin")
  tab.point_at("Remove this coin", yes.x + yes.width / 2.0 - button.x, 8.0)
  for _ in 0..2 {
    tab.pointer_down()
    tab.pointer_up()
    wait(300ms)
  }

  expect tab.is_visible("Remove coin No. 1?") and totals(tab) == sample_totals
  tab.pointer_down()
  tab.pointer_up()
  expect totals(tab) == "11 coins · 14 dies · 3 chains"
}

test "the question and its buttons fit any screen, however long the note" {
  set_time_limit(120s)
  tab = ask_about_long_note()
  for (width, height) in screens {
    tab.resize(width, height)
    expect not tab.overflows_horizontally(css("dialog.confirm, {question}"))
    expect_on_screen(tab, "dialog.confirm :is(h2, button)")
    expect_thumb_sized(tab, "dialog.confirm button")
  }
}
