// Every name shows whole. These need real layout, and so they run in Chromium.
import test_tabs { BrowserTab, css, wait }
import ./helpers {
  begin_merge, draw_text, encloses, expect_each_encloses, expect_line_joins_picks, expect_on_screen,
  expect_thumb_sized, open_phone, open_small_phone, press, rename_die, screens, seed_count, store,
  text_of, try_pair,
}
import ./rules/builders { fresh }
import ./rules/dies { Name, Telltale }
import ./rules/names { read_name }
import ./rules/sample { sample_collection }

with test_tabs

fn expect_whole_names(tab: BrowserTab) {
  for holder in [".name", ".marker", ".slot:not(.vacant) strong", ".slot:not(.vacant)"] {
    if tab.count(css(holder)) > 0 { expect_each_encloses(tab, holder, "bdi") }
  }

  // The one part that a name overlaps is itself.
  parts = tab.bounding_boxes(css(".name, .disc, .tick, .band h2"))
  for name in tab.bounding_boxes(css(".name")) {
    expect parts.count(part => part.overlaps(name)) == 1
  }
}

test "names that differ only at the end show whole on a phone, picked or not" {
  set_time_limit(120s)
  twins = each(
    ["Cracked crown, left pellet", "Cracked crown, left annulet"],
    ["WWWWWWWWWWWWWWWWWWWWWWWWWWWW", "WWWWWWWWWWWWWWWWWWWWWWWWWWWM"],
  )
  tab = open_small_phone()
  rename_die(tab, "Front", "Cracked crown", twins[0])
  rename_die(tab, "Front", "Ring nose", twins[1])
  press(tab, ["Dismiss"])
  expect_whole_names(tab)
  for name in twins {
    press(tab, ["Front: {name}"])
    expect text_of(tab, ".marker[aria-pressed=true], .slot bdi") == "{name} | {name}"
    expect_whole_names(tab)
  }
}

test "any names that are accepted show whole, on any screen" {
  set_time_limit(300s)
  seed = each(0..seed_count)
  var owned = sample_collection()
  for id, die in sample_collection().dies {
    typed = draw_text(seed * 100 + Int(id), if Int(id) % 3 == 0 { 1 + seed * 5 } else { 28 })
    name = read_name(typed, owned, die.side) catch _ { continue }
    owned.rename(id, Telltale { name })
  }

  tab = open_phone()
  store(tab, owned)
  try_pair(tab, owned.name(owned.coins[0].front.die), owned.name(owned.coins[5].back.die))
  for (width, height) in screens {
    tab.resize(width, height)
    expect_whole_names(tab)
    expect_on_screen(tab, ".verdict h2, .dock button")
    expect_line_joins_picks(tab)
  }
}

test "a die stays in view when its new name stretches the diagram" {
  set_time_limit(120s)
  tab = open_small_phone()
  rename_die(tab, "Front", "Collar cross", "W".repeat(28))
  wait(1s)
  expect_each_encloses(tab, ".tabletop", ".marker[aria-pressed=true]")
}

test "the widest name fits the sheets and the notices" {
  set_time_limit(120s)
  tab = open_small_phone()
  rename_die(tab, "Front", "Ring nose", "W".repeat(28))
  expect not tab.overflows_horizontally(css(".toast"))
  expect_on_screen(tab, ".toast, .toast button")
  begin_merge(tab, "Front", "Long curl", "W".repeat(28))
  expect not tab.overflows_horizontally(css(".sheet-body, .choice"))
  press(tab, ["Cancel", "Dismiss", "My coins"])
  expect not tab.overflows_horizontally(css(".sheet-body, .coins"))
}

test "the widest names show whole as a coin is corrected, clear of buttons that fit a thumb" {
  set_time_limit(120s)
  var owned = sample_collection()
  widest: Name = "WWWWWWWWWWWWWWWWWWWWWWWWWWWW"
  owned.rename(owned.coins[0].front.die, Telltale { name: widest })
  owned.rename(owned.coins[1].back.die, Telltale { name: widest })
  tab = open_small_phone()
  store(tab, owned)
  press(tab, ["My coins", "Edit coin 1", "Change back"])
  expect_each_encloses(tab, "[role=option]", "strong")
  press(tab, [css("[role=option] strong", text: widest)])
  for part in tab.bounding_boxes(css(".face")) {
    expect encloses(tab.bounding_box(css(".sheet-body")), part)
  }

  for (width, height) in screens {
    tab.resize(width, height)
    expect not tab.overflows_horizontally(css(".sheet-body, .face, .face strong, .face button"))
    expect_thumb_sized(tab, "dialog button")
    expect_on_screen(tab, "form > .pair button")
    for part in ["strong", "button"] { expect_each_encloses(tab, ".face", part) }
    for button in tab.bounding_boxes(css(".face button")) {
      expect not tab.bounding_boxes(css(".face strong")).any(name => name.overlaps(button))
    }
  }

  press(tab, ["Save"])
  for (width, height) in screens {
    tab.resize(width, height)
    expect_on_screen(tab, ".toast, .toast button")
  }
}

test "the parts still line up at the foot of a long diagram that's stretched" {
  set_time_limit(300s)
  var owned = sample_collection()
  for number in 1..=300 {
    new_die = fresh("Moneyer Walter, barred {number}")
    _ = owned.keep(new_die, new_die)
  }

  tab = open_small_phone()
  store(tab, owned)
  try_pair(tab, "Moneyer Walter, barred 299", "Moneyer Walter, barred 300")
  for (width, height) in screens {
    tab.resize(width, height)
    expect_line_joins_picks(tab)
    (line, tag) = (tab.bounding_box(css(".trial-line")), tab.bounding_box(css(".trial-tag")))
    expect (line.y + line.height / 2.0 - tag.y - tag.height / 2.0).abs() < 2.0
    expect encloses(
      tab.bounding_box(css(".band:last-of-type")),
      tab.bounding_box(css(".back[aria-pressed=true]")),
    )
  }
}
