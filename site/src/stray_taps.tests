// A tap beside a sheet closes it, unless that would lose something. These run in Chromium.
import test_tabs { BrowserTab, css, wait }
import ./helpers { open_phone, press }

with test_tabs

fn tap_beside(tab: BrowserTab, dialog: Str = "dialog") {
  // A test can only point outside an element by dragging out of it.
  tab.hover(css("{dialog} h2"))
  tab.pointer_down()
  tab.point_at(css(dialog), 180.0, -30.0)
  tab.pointer_up()
  expect has_sheet(tab)

  tab.pointer_down()
  tab.pointer_up()
  wait(400ms)
}

fn has_sheet(tab: BrowserTab) -> Bool { tab.count(css("dialog")) > 0 }

test "a tap beside a coin's sheet closes it, until a note is typed" {
  set_time_limit(120s)
  tab = open_phone(width: 360, height: 640)
  press(tab, ["My coins", "Edit coin 7"])
  tap_beside(tab)
  expect not has_sheet(tab)

  press(tab, ["My coins", "Edit coin 7"])
  tab.type("Note", "York, £40")
  tap_beside(tab)
  expect has_sheet(tab) and tab.value("Note") == "York, £40"
  press(tab, ["Save"])
  tab.reload()
  press(tab, ["My coins", "Edit coin 7"])
  expect tab.value("Note") == "York, £40"
}

test "a tap beside a search closes it, but a new die keeps its spot" {
  set_time_limit(120s)
  tab = open_phone(width: 360, height: 640)
  press(tab, ["Find or add a front die"])
  tab.type("Search by telltale", "curl")
  tap_beside(tab)
  expect not has_sheet(tab)

  press(tab, ["Find or add a front die", "New die", "Bottom left"])
  tap_beside(tab)
  expect has_sheet(tab) and tab.attribute("Bottom left", "aria-pressed") == "true"
}
