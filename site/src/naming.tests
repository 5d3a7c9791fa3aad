// The name that a die gets when its field is left blank.
import test_tabs { BrowserTab, open_tab }
import ./helpers { add_die, begin_merge, open_die, press, rename_die, text_of, totals }

with test_tabs

fn offer(tab: BrowserTab) -> Text? { tab.attribute("Name", "placeholder") }

fn open_with_three_cracks() -> BrowserTab {
  tab = open_tab("/")
  for name in ["Crack at top", "Crack at top 2", "Crack at top 3"] {
    press(tab, ["Front: Ring nose", "Find or add a back die", "New die"])
    expect offer(tab) == name
    press(tab, ["Try this die", "Keep coin"])
    expect tab.is_visible("Back: {name}")
  }

  tab
}

test "dies with the same telltale are numbered, on each side separately" {
  tab = open_with_three_cracks()
  expect totals(tab) == "15 coins · 17 dies · 3 chains"
  add_die(tab, "front", "")
  expect text_of(tab, ".marker.fresh") == "Crack at top"
}

test "a merged die keeps its number, and a dismissed one doesn't" {
  tab = open_with_three_cracks()
  begin_merge(tab, "Back", "Crack at top 2", "Crack at top")
  press(tab, ["Merge dies", "Dismiss"])
  for _ in 0..2 {
    press(tab, ["Find or add a back die", "New die"])
    expect offer(tab) == "Crack at top 4"
    press(tab, ["Try this die", "Dismiss"])
  }
}

test "renaming a die frees its number, and a typed name is never numbered" {
  tab = open_with_three_cracks()
  rename_die(tab, "Back", "Crack at top 2", "Forked crack")
  press(tab, ["Dismiss", "Find or add a back die", "New die"])
  expect offer(tab) == "Crack at top 2"
  tab.type("Name", "crack at top")
  press(tab, ["Try this die"])
  expect tab.is_visible("You already have a back die called Crack at top.")
}

test "a die that's being renamed is offered its own name" {
  tab = open_with_three_cracks()
  open_die(tab, "Back", "Crack at top 2")
  press(tab, ["Rename"])
  tab.type("Name", "")
  expect offer(tab) == "Crack at top 2"
  press(tab, ["Ring"])
  expect offer(tab) == "Ring at top"
  press(tab, ["Crack", "Save"])
  expect text_of(tab, "dialog, .slot bdi") == "Crack at top 2"
}
