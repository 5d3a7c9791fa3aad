// The page fits a phone. These need real layout, and so they run in Chromium.
import test_tabs { BrowserTab, css, wait }
import ./helpers {
  expect_each_encloses, expect_line_joins_picks, expect_on_screen, expect_thumb_sized, listed,
  open_phone, open_small_phone, press, rename_die, try_pair,
}

with test_tabs

test "the page fits a small phone, and its buttons fit a thumb" {
  set_time_limit(120s)
  tab = open_phone(width: 320, height: 568)
  try_pair(tab, "Ring nose", "Low moon")
  expect not tab.overflows_horizontally(css("html"))
  expect_thumb_sized(tab, ".marker, .dock button")
  expect tab.bounding_box("Keep coin").y > 450.0
  press(tab, ["Dismiss", "Find or add a front die", "New die"])
  expect_thumb_sized(tab, "dialog button")
  press(tab, ["Cancel", "My coins"])
  expect_thumb_sized(tab, "dialog button")
  expect not tab.overflows_horizontally(css(".sheet-body"))
}

test "the trial line really touches the two markers" {
  set_time_limit(120s)
  tab = open_phone(width: each(390, 1280))
  try_pair(tab, "Ring nose", "Low moon")
  expect_line_joins_picks(tab)
}

test "a bridge that's kept stays in view, though its chains are rearranged" {
  set_time_limit(120s)
  tab = open_phone()
  try_pair(tab, "Ring nose", "Rim crack")
  press(tab, ["Keep coin"])
  wait(1s)
  marker = tab.bounding_box("Back: Rim crack")
  expect 0.0 <= marker.y and marker.y + marker.height <= tab.bounding_box(css(".dock")).y
}

test "a long list of coins has pages that a thumb can turn" {
  set_time_limit(120s)
  tab = open_phone()
  for _ in 0..14 {
    press(tab, ["Front: Ring nose", "Back: Stray pellet", "Keep coin"])
  }

  press(tab, ["My coins"])
  expect_thumb_sized(tab, "dialog nav button")
}

test "the lists of dies have clear space between their rows" {
  set_time_limit(120s)
  tab = open_small_phone()
  rename_die(tab, "Front", "Ring nose", "W".repeat(28))
  press(tab, ["Dismiss"])
  if each(true, false) {
    press(tab, ["Find or add a front die"])
  } else {
    press(tab, ["Front: Long curl", "Edit Long curl", "Merge"])
  }

  expect not tab.overflows_horizontally(css("[role=listbox]"))
  for part in [".die-art", "strong", "small"] { expect_each_encloses(tab, "[role=option]", part) }

  rows = tab.bounding_boxes(css("[role=option]"))
  for at in 1..rows.size {
    expect rows[at - 1].y + rows[at - 1].height + 6.0 <= rows[at].y
  }
}

// That's a phone of 360 by 640, zoomed to 130%.
fn open_zoomed_phone() -> BrowserTab { open_phone(width: 277, height: 492) }

test "every flaw and spot is whole and fits a thumb on a zoomed phone" {
  set_time_limit(120s)
  tab = open_zoomed_phone()
  routes: List<List<Str>> = [
    ["Find or add a front die"],
    ["New die"],
    ["Cancel", "Front: Ring nose", "Edit Ring nose", "Rename"],
  ]

  for presses in routes {
    press(tab, presses)
    choices = tab.bounding_boxes(css(".mark-picker button"))
    expect choices.size == 15 and choices.filter(it => it.x < 0.0 or it.x + it.width > 277.0) == []
    expect choices.all(choice => choices.count(other => other.overlaps(choice)) == 1)
    expect_thumb_sized(tab, ".mark-picker button")
    expect_each_encloses(tab, ".sheet-body", ".mark-picker")
    expect not tab.overflows_horizontally(css(".sheet-body"))
  }

  press(tab, ["Cancel", "Dismiss", "Find or add a front die", "Pellet", "Right"])
  expect listed(tab) == "Pearl earring"
}

test "a zoomed phone shows the picks a word to a line, with the headline and the buttons" {
  set_time_limit(120s)
  tab = open_zoomed_phone()
  try_pair(tab, "Cracked crown", "Broken arm")
  expect_on_screen(tab, ".verdict h2, .dock button")

  // A line is as tall as "Edit die", and each name's longer word takes over 50 pixels.
  line_height = tab.bounding_boxes(css(".slot small"))[0].height
  for name in tab.bounding_boxes(css(".slot bdi")) {
    expect name.height < 2.5 * line_height and name.width > 50.0
  }
}
