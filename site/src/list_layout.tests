// The lists of dies fit a small phone. These need real layout, and so they run in Chromium.
import test_tabs { BrowserTab, css, wait }
import ./helpers {
  encloses, expect_each_encloses, expect_on_screen, expect_thumb_sized, open_small_phone, press,
  screens, store,
}
import ./rules/builders { id_of }
import ./rules/collection { Collection }
import ./rules/dies { Flaw, Name, Spot, Telltale }
import ./rules/sample { sample_collection }

with test_tabs

const rows = ".lists-dies :is([role=option], .lookalike)"
const widest_name: Name = "WWWWWWWWWWWWWWWWWWWWWWWWWWWW"

type Listing = finder | twins | sketch

// Each row is at its tallest, since it owes its place to a merged die with a crack at the top.
fn merge_two_cracks(edit owned: Collection) {
  owned.rename(id_of(owned, "Chipped crown"), Telltale { name: "Chipped crown" })
  owned.merge(id_of(owned, "Chipped crown"), id_of(owned, "Pearl earring"))
  owned.merge(id_of(owned, "Cracked crown"), id_of(owned, "Collar cross"))
}

fn open_listing(owned: Collection, listing: Listing, twin: Str = "Ring nose") -> BrowserTab {
  tab = open_small_phone()
  store(tab, owned)
  press(tab, ["Back: Broken arm"])
  match listing {
    :finder => press(tab, ["Find or add a front die"])
    :twins => press(tab, ["Front: {twin}", "Edit {twin}", "Merge"])
    :sketch => press(tab, ["Find or add a front die", "New die"])
  }

  tab
}

fn expect_whole_rows(tab: BrowserTab, count: Int) {
  body = tab.bounding_box(css(".sheet-body"))
  expect tab.bounding_boxes(css(rows))[..count].filter(row => not encloses(body, row)) == []
  expect_on_screen(tab, ".sheet-body")
}

test "the two cracks that are close to the middle show whole" {
  set_time_limit(120s)
  tab = open_small_phone()
  press(tab, ["Find or add a front die", "Crack", "Middle"])
  expect_whole_rows(tab, 2)
}

test "two rows show whole under a heading, even with merged dies' names and the tallest title" {
  set_time_limit(120s)
  listing = each(Listing.finder, Listing.twins, Listing.sketch)
  var owned = sample_collection()
  merge_two_cracks(edit owned)
  twin: Name = "WWWWWWWWW WWWWWWWW WWWWWWWWW"
  owned.rename(id_of(owned, "Ring nose"), Telltale { name: twin, flaw: :ring })
  tab = open_listing(owned, listing, twin: twin)
  if listing != :sketch { press(tab, ["Crack", "Top left"]) }
  expect tab.count(css(".lists-dies h3")) == 1 and tab.count(css(".lists-dies em")) == 2
  expect_whole_rows(tab, 2)
}

test "every choice fits a thumb, stays where it is, and leaves the keyboard down" {
  set_time_limit(120s)
  tab = open_listing(sample_collection(), each(Listing.finder, Listing.twins, Listing.sketch))
  expect_thumb_sized(tab, "dialog button, dialog input, {rows}")
  expect_each_encloses(tab, ".sheet-body", ".mark-picker")
  places = tab.bounding_boxes(css(".mark-picker button"))
  expect places.size == 15
  for label in Flaw.all.map(flaw => "{flaw.label}") + Spot.all.map(spot => "{spot.label}") {
    tab.click(label)
    expect tab.attribute(label, "aria-pressed") == "true"
    expect not tab.is_focused(css("dialog input"))
    expect tab.bounding_boxes(css(".mark-picker button")) == places
  }
}

test "the longest names show whole in a row, clear of its verdict, on any screen" {
  set_time_limit(120s)
  listing = each(Listing.finder, Listing.sketch)
  var owned = sample_collection()
  merge_two_cracks(edit owned)
  owned.rename(id_of(owned, "Cracked crown"), Telltale { name: widest_name })
  owned.rename(id_of(owned, "Collar cross"), Telltale {
    name: "MWWWWWWWWWWWWWWWWWWWWWWWWWWW",
    flaw: :cross,
  })

  tab = open_listing(owned, listing)
  if listing == :finder { press(tab, ["Crack", "Top"]) }
  for (width, height) in screens {
    tab.resize(width, height)
    expect not tab.overflows_horizontally(css(".sheet-body"))
    expect_on_screen(tab, "dialog > .pair button, form > .pair button")
    for part in ["strong", "bdi", "small", ".forecast"] { expect_each_encloses(tab, rows, part) }
    for forecast in tab.bounding_boxes(css(".forecast")) {
      expect not tab.bounding_boxes(css("{rows} :is(strong, bdi)")).any(it => it.overlaps(forecast))
    }
  }
}

test "the first row shows as a name is typed, though the keyboard takes half the screen" {
  set_time_limit(120s)
  tab = open_listing(sample_collection(), each(Listing.finder, Listing.twins))
  tab.click("Search by telltale")
  tab.resize(360, 340)
  tab.type("Search by telltale", "curl")
  wait(1s)
  expect_each_encloses(tab, ".sheet-body", "input")
  expect_whole_rows(tab, 1)
}

test "the first row shows beside the choices on a phone that's turned sideways" {
  set_time_limit(120s)
  tab = open_listing(sample_collection(), each(Listing.finder, Listing.twins, Listing.sketch))
  tab.resize(640, 360)
  expect_whole_rows(tab, 1)
  expect_thumb_sized(tab, ".mark-picker button")
  expect_each_encloses(tab, ".sheet-body", ".mark-picker")
  expect not tab.bounding_boxes(css(rows))[0].overlaps(tab.bounding_box(css(".mark-picker")))
}
