// A thumb often taps twice, and its second tap lands on whatever the first has put there.
import test_tabs { css, wait }
import ./helpers { ask_about_long_note, open_phone, press, sample_totals, tap, totals }

with test_tabs

test "a double tap on a coin's pencil opens that coin, and doesn't remove it" {
  set_time_limit(120s)
  tab = open_phone()
  press(tab, ["My coins"])
  tap(tab, "Edit coin 1", 2)
  expect totals(tab) == sample_totals
  expect tab.is_visible("Coin No. 1")
}

test "a double tap on a sheet's button doesn't fall through to Keep coin" {
  set_time_limit(120s)
  tab = open_phone()
  press(tab, ["Back: Broken arm", "Find or add a front die", "New die"])
  wait(1s)
  expect tab.bounding_box("Try this die").overlaps(tab.bounding_box(css(".dock .primary")))
  tab.point_at("Try this die", 60.0, 25.0)
  for _ in 0..2 {
    tab.pointer_down()
    tab.pointer_up()
    wait(150ms)
  }

  expect totals(tab) == sample_totals
  wait(1s)
  tab.pointer_down()
  tab.pointer_up()
  expect totals(tab) == "13 coins · 15 dies · 3 chains"
}

test "a double tap doesn't answer, even where the yes comes up under the thumb" {
  set_time_limit(120s)
  tab = ask_about_long_note()
  yes = tab.bounding_box("Remove it")
  press(tab, ["Leave it"])
  button = tab.bounding_box("Remove this coin")
  tab.point_at("Remove this coin", yes.x + yes.width / 2.0 - button.x, 8.0)
  for _ in 0..2 {
    tab.pointer_down()
    tab.pointer_up()
    wait(300ms)
  }

  expect tab.is_visible("Remove coin No. 1?") and totals(tab) == sample_totals
  tab.pointer_down()
  tab.pointer_up()
  expect totals(tab) == "11 coins · 14 dies · 3 chains"
}

type Errand = keep | merge | correct | remove_coin | start_series

fn taps_for(errand: Errand) -> List<Text> {
  match errand {
    :keep => [
      "Find or add a front die",
      css("[role=option]", showing: "Collar cross"),
      "Find or add a back die",
      "New die",
      "Ring",
      "Try this die",
      "Keep coin",
      "Undo",
      "Redo",
    ]
    :merge => [
      "Front: Ring nose",
      "Edit Ring nose",
      "Merge",
      css("[role=option]", showing: "Long curl"),
      "Merge dies",
      "Edit Long curl",
      "Undo merge of Ring nose",
      "Edit Long curl",
      "Rename",
      "Ring",
      "Save",
      "Dismiss",
    ]
    :correct => [
      "My coins",
      "Edit coin 12",
      "Change back",
      "Cancel",
      "Change front",
      css("[role=option]", showing: "Collar cross"),
      "Save",
    ]
    :remove_coin => [
      "My coins", "Edit coin 12", "Cancel", "Edit coin 5", "Remove this coin", "Leave it",
      "Remove this coin", "Remove it", "Done", "Close notice", "Front: Ring nose", "Edit Ring nose",
      "Remove this die", "More", "Undo last change",
    ]
    :start_series => ["More", "Start a new series", "Start", "Leave it", "Start", "Replace it"]
  }
}

// These stay under the thumb, and a second tap is meant to turn them off.
fn is_toggle(target: Str) -> Bool { target == "More" or target.starts_with("Front: ") }

test "two quick taps on a button do just what one does" {
  set_time_limit(300s)
  (width, height) = each((390, 700), (640, 360))
  errand = each(Errand.keep, Errand.merge, Errand.correct, Errand.remove_coin, Errand.start_series)
  steady = open_phone(width: width, height: height)
  shaky = open_phone(width: width, height: height, browser: "shaky")
  for target in taps_for(errand) {
    if target == "Start" {
      for tab in [steady, shaky] { tab.type("Name of the series", "Short cross") }
    }

    tap(steady, target, 1)
    tap(shaky, target, if is_toggle(target) { 1 } else { 2 })
    expect (target, shaky.screen()) == (target, steady.screen())
  }
}

test "a tap beside a sheet closes it, unless it's the second half of the one that opened it" {
  set_time_limit(120s)
  tab = open_phone(width: 1280)
  tap(tab, "Find or add a back die", 2)
  expect tab.is_visible("Which back die is it?")
  tab.pointer_down()
  tab.pointer_up()
  wait(600ms)
  expect not tab.is_visible("Which back die is it?")
}
