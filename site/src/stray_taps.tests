// A tap beside a sheet closes it, unless that would lose something. These run in Chromium.
import test_tabs { BrowserTab, css, wait }
import ./helpers { add_die, begin_merge, has_sheet, open_die, open_small_phone, press, tap_beside }

with test_tabs

test "a tap beside a coin's sheet closes it, until a note is typed" {
  set_time_limit(120s)
  tab = open_small_phone()
  press(tab, ["My coins", "Edit coin 7"])
  tap_beside(tab)
  expect not has_sheet(tab)

  press(tab, ["My coins", "Edit coin 7"])
  tab.type("Note", "York, £40")
  tap_beside(tab)
  expect has_sheet(tab) and tab.value("Note") == "York, £40"
  press(tab, ["Save"])
  tab.reload()
  press(tab, ["My coins", "Edit coin 7"])
  expect tab.value("Note") == "York, £40"
}

test "a tap beside a search closes it, but a new die keeps its spot" {
  set_time_limit(120s)
  tab = open_small_phone()
  press(tab, ["Find or add a front die"])
  tab.type("Search by telltale", "curl")
  tap_beside(tab)
  expect not has_sheet(tab)

  press(tab, ["Find or add a front die", "New die", "Bottom left"])
  tap_beside(tab)
  expect has_sheet(tab) and tab.attribute("Bottom left", "aria-pressed") == "true"
}

type Form = note | new_die | searched_die | sketched_die | renamed_die | new_series

// Returns the label of its field.
fn open_form(tab: BrowserTab, form: Form) -> Text {
  match form {
    :note => press(tab, ["My coins", "Edit coin 1"])
    :new_die => press(tab, ["Find or add a front die", "New die"])
    :searched_die => {
      press(tab, ["Find or add a back die"])
      tab.type("Search by telltale", "Halo")
      press(tab, ["New die"])
    }
    :sketched_die => {
      if not tab.is_visible("Edit Halo") { add_die(tab, "back", "Halo") }
      press(tab, ["Edit Halo"])
    }
    :renamed_die => {
      open_die(tab, "Front", "Cracked crown")
      press(tab, ["Rename"])
    }
    :new_series => press(tab, ["More", "Start a new series"])
  }

  tab.name_of(css("dialog input"))
}

fn expect_tap_beside_to_do_nothing(tab: BrowserTab) {
  before = tab.screen()
  tap_beside(tab)
  expect tab.screen() == before
}

test "a tap beside any form closes it just when it's as it opened, but Escape and Cancel always do" {
  set_time_limit(120s)
  tab = open_small_phone()
  form = Form.all[each(0..Form.all.size)]
  field = open_form(tab, form)
  opened_with = tab.value(field)
  for text in ["Sold", "{opened_with} ", ""].filter(it => it != opened_with) {
    tab.type(field, text)
    expect_tap_beside_to_do_nothing(tab)
  }

  tab.type(field, opened_with)
  if field == "Name" {
    for (changed, original) in [("Ring", "Crack"), ("Left", "Top")] {
      press(tab, [changed])
      expect_tap_beside_to_do_nothing(tab)
      press(tab, [original])
    }
  }

  tap_beside(tab)
  expect not has_sheet(tab)

  for is_escaped in [true, false] {
    tab.type(open_form(tab, form), "Sold")
    expect_tap_beside_to_do_nothing(tab)
    if is_escaped { tab.press("escape") } else { tab.click("Cancel") }
    wait(400ms)
    expect not tab.is_visible(field) and tab.count(css("dialog.confirm")) == 0
  }
}

test "a tap beside a question doesn't reach the form under it" {
  set_time_limit(120s)
  tab = open_small_phone()
  (form, button) = each((Form.note, "Remove this coin"), (Form.new_series, "Start"))
  field = open_form(tab, form)
  tab.type(field, "Sold")
  press(tab, [button])
  tap_beside(tab, dialog: "dialog.confirm")
  press(tab, ["Leave it"])
  expect tab.value(field) == "Sold"
}

test "a tap beside the other sheets closes them, whatever was searched for or chosen" {
  set_time_limit(120s)
  tab = open_small_phone()
  press(tab, ["My coins"])
  tab.type("Search coins", "moon")
  tap_beside(tab)
  expect not has_sheet(tab)

  begin_merge(tab, "Front", "Ring nose", "Long curl")
  press(tab, ["Keep the name Ring nose"])
  tap_beside(tab)
  expect not has_sheet(tab)
}
