// Every name shows whole. These need real layout, and so they run in Chromium.
import test_tabs { BrowserTab, css }
import ./helpers { expect_each_encloses, open_phone, press, rename_die, text_of }

with test_tabs

fn expect_whole_names(tab: BrowserTab) {
  for holder in [".name", ".marker", ".slot:not(.vacant) strong", ".slot:not(.vacant)"] {
    if tab.count(css(holder)) > 0 { expect_each_encloses(tab, holder, "bdi") }
  }

  // The one part that a name overlaps is itself.
  parts = tab.bounding_boxes(css(".name, .disc, .tick, .band h2"))
  for name in tab.bounding_boxes(css(".name")) {
    expect parts.count(part => part.overlaps(name)) == 1
  }
}

test "names that differ only at the end show whole on a phone, picked or not" {
  set_time_limit(120s)
  names = each(
    ["Cracked crown, left pellet", "Cracked crown, left annulet"],
    ["WWWWWWWWWWWWWWWWWWWWWWWWWWWW", "WWWWWWWWWWWWWWWWWWWWWWWWWWWM"],
  )
  tab = open_phone(width: 360, height: 640)
  rename_die(tab, "Front", "Cracked crown", names[0])
  rename_die(tab, "Front", "Ring nose", names[1])
  press(tab, ["Dismiss"])
  expect_whole_names(tab)
  for name in names {
    press(tab, ["Front: {name}"])
    expect text_of(tab, ".marker[aria-pressed=true], .slot bdi") == "{name} | {name}"
    expect_whole_names(tab)
  }
}
