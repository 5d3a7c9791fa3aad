// These work the page, and read it back, as a person would.
import test_tabs { BrowserTab, css, wait }

pub const sample_totals = "12 coins · 14 dies · 3 chains"

pub const sample_lines: List<Text> = [
  "Chipped crown + Rim crack",
  "Collar cross + Rim crack",
  "Cracked crown + Broken arm",
  "Cracked crown + Stray pellet",
  "Long curl + Hollow heart",
  "Long curl + Low moon",
  "Pearl earring + Little cross",
  "Pearl earring + Wedge foot",
  "Ring nose + Stray pellet",
  "Split chin + Low moon",
  "Split chin + Wedge foot",
]

pub fn text_of(tab: BrowserTab, selector: Str) -> Text { tab.texts(css(selector)).join(" | ") }

pub fn totals(tab: BrowserTab) -> Text { text_of(tab, ".totals") }

// Follows each drawn line to the markers that are level with its two ends.
pub fn drawn_lines(tab: BrowserTab, selector: Str = ".line") -> List<Text> {
  found = List.filled_by(tab.count(css(selector)), at => {
    path = tab.attribute(css("{selector}:nth-of-type({at + 1})"), "d") else panic("it has no path")
    words = path.words().list()
    "{name_at(tab, "front", words[2])} + {name_at(tab, "back", words[words.size - 1])}"
  })

  found.sorted()
}

fn name_at(tab: BrowserTab, side: Str, top: Str) -> Text {
  text_of(tab, ".marker.{side}[style*='--top: {top};']")
}

// Each press is followed by a pause, or the page would take two of them for a double tap.
pub fn press(tab: BrowserTab, targets: [Str]) {
  for target in targets {
    tab.click(target)
    wait(400ms)
  }
}

pub fn try_pair(tab: BrowserTab, front: Str, back: Str) {
  press(tab, ["Front: {front}", "Back: {back}"])
}

pub fn verdict(tab: BrowserTab) -> Text { text_of(tab, ".verdict h2, .verdict p") }

pub fn add_die(tab: BrowserTab, side: Str, name: Str) {
  press(tab, ["Find or add a {side} die", "New die"])
  tab.type("Name", name)
  press(tab, ["Try this die"])
}

pub fn open_die(tab: BrowserTab, side: Str, name: Str) {
  if tab.is_visible("Dismiss") { tab.click("Dismiss") }
  press(tab, ["{side}: {name}", "Edit {name}"])
}

// Stops at the last step, before anything has changed.
pub fn begin_merge(tab: BrowserTab, side: Str, name: Str, twin: Str) {
  open_die(tab, side, name)
  press(tab, ["Merge", css("[role=option] strong", text: twin)])
}
