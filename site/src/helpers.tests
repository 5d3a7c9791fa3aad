// These work the page, and read it back, as a person would. The last few reach what it has saved.
import json
import random
import test_tabs { BoundingBox, BrowserTab, css, open_blank_tab, wait }
import ./rules/changes { Change, apply }
import ./rules/coins { Correction }
import ./rules/collection { Collection }
import ./rules/dies { Flaw, Spot }
import ./rules/sample { sample_collection }

pub const sample_totals = "12 coins · 14 dies · 3 chains"

pub const sample_lines: List<Text> = [
  "Chipped crown + Rim crack",
  "Collar cross + Rim crack",
  "Cracked crown + Broken arm",
  "Cracked crown + Stray pellet",
  "Long curl + Hollow heart",
  "Long curl + Low moon",
  "Pearl earring + Little cross",
  "Pearl earring + Wedge foot",
  "Ring nose + Stray pellet",
  "Split chin + Low moon",
  "Split chin + Wedge foot",
]

pub const refusal = "That can't be done, since the collection has changed."

pub const question = "dialog.confirm :is(h2, p)"

pub fn text_of(tab: BrowserTab, selector: Str) -> Text { tab.texts(css(selector)).join(" | ") }

pub fn totals(tab: BrowserTab) -> Text { text_of(tab, ".totals") }

pub fn drawn_lines(tab: BrowserTab, selector: Str = ".line") -> List<Text> {
  drawn_paths(tab, selector).map(path => pair_at_ends(tab, path)).sorted()
}

pub fn drawn_paths(tab: BrowserTab, selector: Str) -> List<Text> {
  List.filled_by(tab.count(css(selector)), at => {
    tab.attribute(css("{selector}:nth-of-type({at + 1})"), "d") else panic("it has no path")
  })
}

// Follows a drawn line to the markers that are level with its two ends.
pub fn pair_at_ends(tab: BrowserTab, path: Str) -> Text {
  words = path.words().list()
  "{name_at(tab, "front", words[2])} + {name_at(tab, "back", words[words.size - 1])}"
}

fn name_at(tab: BrowserTab, side: Str, top: Str) -> Text {
  text_of(tab, ".marker.{side}[style*='--top: {top};']")
}

// Each press is followed by a pause, or the page would take two of them for a double tap.
pub fn press(tab: BrowserTab, targets: [Str]) {
  for target in targets {
    tab.click(target)
    wait(400ms)
  }
}

pub fn tap(tab: BrowserTab, target: Str, times: Int) {
  tab.hover(target)
  for _ in 0..times {
    tab.pointer_down()
    tab.pointer_up()
    wait(150ms)
  }

  wait(600ms)
}

pub fn tap_beside(tab: BrowserTab, dialog: Str = "dialog") {
  // A test can only point outside an element by dragging out of it.
  tab.hover(css("{dialog} h2"))
  tab.pointer_down()
  tab.point_at(css(dialog), 180.0, -30.0)
  tab.pointer_up()
  expect has_sheet(tab)

  tab.pointer_down()
  tab.pointer_up()
  wait(400ms)
}

pub fn has_sheet(tab: BrowserTab) -> Bool { tab.count(css("dialog")) > 0 }

pub fn try_pair(tab: BrowserTab, front: Str, back: Str) {
  press(tab, ["Front: {front}", "Back: {back}"])
}

pub fn verdict(tab: BrowserTab) -> Text { text_of(tab, ".verdict h2, .verdict p") }

pub fn add_die(tab: BrowserTab, side: Str, name: Str) {
  press(tab, ["Find or add a {side} die", "New die"])
  tab.type("Name", name)
  press(tab, ["Try this die"])
}

pub fn open_die(tab: BrowserTab, side: Str, name: Str) {
  if tab.is_visible("Dismiss") { press(tab, ["Dismiss"]) }
  press(tab, ["{side}: {name}", "Edit {name}"])
}

// Stops at the last step, before anything has changed.
pub fn begin_merge(tab: BrowserTab, side: Str, name: Str, twin: Str) {
  open_die(tab, side, name)
  press(tab, ["Merge", css("[role=option] strong", text: twin)])
}

pub fn rename_die(tab: BrowserTab, side: Str, name: Str, typed: Str) {
  open_die(tab, side, name)
  press(tab, ["Rename"])
  tab.type("Name", typed)
  press(tab, ["Save"])
}

pub fn change_die(tab: BrowserTab, side: Str, name: Str) {
  press(tab, ["Change {side}", css("[role=option] strong", text: name)])
}

// The two dies and the note of the coin whose sheet is open.
pub fn coin_sheet(tab: BrowserTab) -> Text {
  "{text_of(tab, ".face strong")} | {tab.value("Note")}"
}

// Stops at the question, or at the refusal.
pub fn restore(tab: BrowserTab, backup: Str) {
  tab.add_file("backup.json", "application/json", backup.bytes)
  press(tab, ["More", "Back up or restore"])
  tab.type("Restore a backup", "backup.json")
  wait(1s)
}

// The numbers that My coins lists for a search. It has to be open.
pub fn coins_found(tab: BrowserTab, typed: Str) -> Text {
  tab.type("Search coins", typed)
  wait(1s)
  text_of(tab, "tbody tr:has(strong) > :first-child")
}

// The list in the open sheet, with its headings.
pub fn listed(tab: BrowserTab) -> Text {
  text_of(tab, ".lists-dies :is(h3, strong, em, .forecast, [role=status]:not(:empty))")
}

pub fn chosen(tab: BrowserTab) -> List<Text> {
  labels = Flaw.all.map(flaw => "{flaw.label}") + Spot.all.map(spot => "{spot.label}")
  labels.filter(label => tab.attribute(label, "aria-pressed") == "true")
}

pub fn open_phone(width: Int = 390, height: Int = 700, browser: Str = "tab") -> BrowserTab {
  tab = open_blank_tab(browser: browser)
  tab.resize(width, height)
  tab.set_reduced_motion(true)
  tab.visit("/")
  tab
}

pub fn open_small_phone() -> BrowserTab { open_phone(width: 360, height: 640) }

pub fn open_coin(number: Int) -> BrowserTab {
  tab = open_small_phone()
  press(tab, ["My coins", "Edit coin {number}"])
  tab
}

// Stops at the question about removing coin 1.
pub fn ask_about_long_note() -> BrowserTab {
  var owned = sample_collection()
  owned.correct(1, Correction { note: "W".repeat(600) })
  tab = open_small_phone()
  store(tab, owned)
  press(tab, ["My coins", "Edit coin 1", "Remove this coin"])
  tab
}

pub fn expect_thumb_sized(tab: BrowserTab, selector: Str) {
  boxes = tab.bounding_boxes(css(selector))
  expect not boxes.is_empty() and boxes.all(box => box.width >= 44.0 and box.height >= 44.0)
}

// This allows a pixel, since lettering is a little taller than its closely set lines.
pub fn encloses(outer: BoundingBox, inner: BoundingBox) -> Bool {
  outer.x - 1.0 <= inner.x
    and outer.y - 1.0 <= inner.y
    and inner.x + inner.width <= outer.x + outer.width + 1.0
    and inner.y + inner.height <= outer.y + outer.height + 1.0
}

// An inline part's box takes in all its lines, even those that are cut off, so this notices a cut.
pub fn expect_each_encloses(tab: BrowserTab, holder: Str, part: Str) {
  holders = tab.bounding_boxes(css(holder))
  parts = tab.bounding_boxes(css("{holder} {part}"))
  expect holders.size == parts.size
  for at, box in holders { expect encloses(box, parts[at]) }
}

// The tightest screen for each of the page's layouts, and two common ones.
pub const screens: List<(Int, Int)> = [
  (360, 640), (390, 700), (650, 900), (640, 360), (800, 640), (1280, 700),
]

pub fn expect_on_screen(tab: BrowserTab, selector: Str) {
  screen = tab.bounding_box(css(".app"))
  expect tab.bounding_boxes(css(selector)).filter(box => not encloses(screen, box)) == []
}

// A test's parameter would get 200 values, and each takes some seconds in Chromium.
pub const seed_count = 5

// Mostly wide letters, in words that wrap badly.
pub fn draw_text(seed: Int, length: Int) -> Text {
  letters = ["W", "W", "W", "W", "M", "i", "é", "—", "王", "👑", " "]
  var rng = random.new(seed)
  List.filled_by(length, _ => letters[rng.below(letters.size)]).join("")
}

pub fn expect_line_joins_picks(tab: BrowserTab) {
  line = tab.bounding_box(css(".trial-line"))
  front = tab.bounding_box(css(".front[aria-pressed=true] .disc"))
  back = tab.bounding_box(css(".back[aria-pressed=true] .disc"))
  expect line.overlaps(front) and line.overlaps(back)
  expect (line.y - front.y - front.height / 2.0).abs() < 2.0
  expect (line.y + line.height - back.y - back.height / 2.0).abs() < 2.0
}

// This is none until something has been saved.
pub fn saved_text(tab: BrowserTab) -> Text? { tab.stored(:unsent, "collection") }

pub fn saved_collection(tab: BrowserTab) -> Collection {
  json.decode<Collection>(saved_text(tab) else return sample_collection())
}

// The page takes this for another tab's save. A tab that's asleep doesn't hear of it.
pub fn store_text(tab: BrowserTab, text: Str?, is_heard: Bool = true) {
  tab.store(:unsent, "collection", text, is_heard: is_heard)
}

pub fn store(tab: BrowserTab, owned: Collection) { store_text(tab, json.encode(owned)) }

// Makes the changes as another tab would, and returns the text that's then saved.
pub fn change_elsewhere(
  tab: BrowserTab,
  changes: [Change],
  is_heard: Bool = true,
) -> ignorable Text {
  var elsewhere = saved_collection(tab)
  for change in changes { _ = apply(edit elsewhere, change) }
  text = json.encode(elsewhere)
  store_text(tab, text, is_heard: is_heard)
  text
}
