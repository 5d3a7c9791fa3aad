// Every note on a duplicate can be read. These need real layout, and so they run in Chromium.
import json
import test_tabs { BrowserTab, css }
import ./helpers {
  draw_text, expect_each_encloses, expect_on_screen, expect_thumb_sized, has_sheet, open_phone,
  open_small_phone, press, saved_text, screens, seed_count, store, text_of, try_pair, verdict,
}
import ./rules/builders { sample_with_duplicates }
import ./rules/coins { Correction }
import ./rules/dies { Telltale }

with test_tabs

const always_shown = ".verdict h2, .dock > .pair:last-child button"

fn expect_to_reach_last_note(tab: BrowserTab) {
  tab.scroll_by(css(".sheet-body"), 0.0, 100000.0)
  expect_each_encloses(tab, ".entries li", "bdi")
  expect not tab.overflows_horizontally(css(".sheet-body"))
  body = tab.bounding_box(css(".sheet-body"))
  last = tab.bounding_box(css(".entries li:last-child"))
  expect body.y < last.y + last.height <= body.y + body.height
}

test "a third note is never cut off, and all three are a tap away" {
  set_time_limit(120s)
  tab = open_small_phone()
  try_pair(tab, "Cracked crown", "Broken arm")
  press(tab, ["Keep coin", "My coins", "Edit coin 13"])
  tab.type("Note", "Good fine, £85, York fair")
  press(tab, ["Save", "Done"])
  try_pair(tab, "Cracked crown", "Broken arm")
  expect_each_encloses(tab, ".verdict p", "span")
  expect verdict(tab) == "Duplicate | You own 3 of this pair."
  press(tab, ["Show notes"])
  expect text_of(tab, ".entries :is(strong, small)")
    == "No. 1 | Grandad's, worn smooth | No. 8 | Clipped | No. 13 | Good fine, £85, York fair"
}

test "twelve long notes can be read without losing the trial" {
  set_time_limit(120s)
  note = "Good fine, but bent.".repeat(10)
  var owned = sample_with_duplicates(List.filled(10, note))
  owned.correct(1, Correction { note })
  owned.correct(8, Correction { note })
  tab = open_small_phone()
  store(tab, owned)
  try_pair(tab, "Cracked crown", "Broken arm")
  expect text_of(tab, always_shown) == "Duplicate | Dismiss | Keep coin"
  expect_on_screen(tab, always_shown)
  press(tab, ["Show notes"])
  expect tab.texts(css(".entries small")) == List.filled(12, note)
  expect_to_reach_last_note(tab)

  if each(true, false) { tab.click("Done") } else { tab.press("escape") }
  expect not has_sheet(tab) and verdict(tab) == "Duplicate | You own 12 of this pair."
  expect text_of(tab, ".marker[aria-pressed=true]") == "Cracked crown | Broken arm"
  expect saved_text(tab) == json.encode(owned)
}

test "any notes show whole and oldest first, or else none does until a tap" {
  set_time_limit(300s)
  seed = each(0..seed_count)
  notes =
    List.filled_by(seed, at => "«{draw_text(seed + at, seed.pow(4)).words().list().join(" ")}»")
  numbered: List<(Int, Text)> = [(1, "Grandad's, worn smooth"), (8, "Clipped")]
  expected = numbered + List.filled_by(seed, at => (13 + at, notes[at]))

  // The widest name leaves the verdict the least room.
  var owned = sample_with_duplicates(notes)
  owned.rename(owned.coins[0].front.die, Telltale { name: "WWWWWWWWWWWWWWWWWWWWWWWWWWWW" })
  tab = open_phone()
  store(tab, owned)
  try_pair(tab, owned.name(owned.coins[0].front.die), "Broken arm")

  opening = "Duplicate | You own {expected.size} of this pair"
  for (width, height) in screens {
    tab.resize(width, height)
    expect_on_screen(tab, always_shown)
    expect_each_encloses(tab, ".verdict p", "span")
    expect_each_encloses(tab, ".verdict", "p")
    if tab.is_visible("Show notes") {
      expect verdict(tab) == "{opening}."
      expect_thumb_sized(tab, ".verdict button")
      press(tab, ["Show notes"])
      expect text_of(tab, ".entries :is(strong, small)")
        == expected.map(((number, note)) => "No. {number} | {note}").join(" | ")
      expect_to_reach_last_note(tab)
      press(tab, ["Done"])
    } else {
      expect verdict(tab)
        == "{opening}: {expected.map(((number, note)) => "No. {number} ({note})").join(", ")}."
    }
  }
}

test "the other verdicts show whole too" {
  set_time_limit(120s)
  tab = open_phone()
  for side in ["front", "back"] {
    press(tab, ["Find or add a {side} die", "New die", "Try this die"])
  }

  for next in ["Front: Long curl", "Back: Little cross", "Back: Rim crack", "Dismiss"] {
    for (width, height) in screens {
      tab.resize(width, height)
      expect_each_encloses(tab, ".verdict p", "span")
    }

    press(tab, [next])
  }
}

test "notes that fit need no tap, as the screen and the notes change" {
  set_time_limit(120s)
  tab = open_small_phone()
  try_pair(tab, "Cracked crown", "Broken arm")
  expect verdict(tab).ends_with("No. 8 (Clipped).") and not tab.is_visible("Show notes")
  store(tab, sample_with_duplicates(["Good fine, £85, York fair"]))
  expect tab.is_visible("Show notes")
  tab.resize(650, 900)
  expect verdict(tab).ends_with("York fair).") and not tab.is_visible("Show notes")
  tab.resize(640, 240)
  expect tab.is_visible("Show notes")
  expect_on_screen(tab, always_shown)
}
