import test_tabs { css, open_tab }
import ./helpers {
  add_die, drawn_lines, press, sample_lines, sample_totals, text_of, totals, verdict,
}

with test_tabs

test "a die is found by a part of its name, among those of its own side" {
  tab = open_tab("/")
  press(tab, ["Find or add a front die"])
  tab.type("Search by telltale", "cr")
  expect text_of(tab, "[role=option] strong") == "Chipped crown | Collar cross | Cracked crown"
  expect text_of(tab, "[role=option] small")
    == "Chain C · 1 coin | Chain C · 1 coin | Chain A · 3 coins"
  press(tab, [css("[role=option] strong", text: "Collar cross")])
  expect text_of(tab, ".marker[aria-pressed=true]") == "Collar cross"
}

test "a new die joins the collection only if its coin is kept" {
  tab = open_tab("/")
  add_die(tab, "front", "Squint")
  press(tab, ["Back: Rim crack"])
  expect verdict(tab) == "New pairing | Adds a die to Chain C, making 4 dies."
  expect drawn_lines(tab, ".trial-line") == ["Squint + Rim crack"]
  expect totals(tab) == sample_totals
  is_kept = each(true, false)
  press(tab, [if is_kept { "Keep coin" } else { "Dismiss" }])
  expect tab.is_visible("Front: Squint") == is_kept
  tab.reload()
  expect totals(tab) == (if is_kept { "13 coins · 15 dies · 3 chains" } else { sample_totals })
  expect drawn_lines(tab)
    == (if is_kept { sample_lines + ["Squint + Rim crack"] } else { sample_lines })
}

test "two new dies start a chain, and need no typing" {
  tab = open_tab("/")
  add_die(tab, "front", "")
  add_die(tab, "back", " ")
  expect verdict(tab) == "New pairing | You have no coin from either die. It starts a new chain."
  expect drawn_lines(tab, ".trial-line") == ["Crack at top + Crack at top"]
  press(tab, ["Keep coin"])
  expect totals(tab) == "13 coins · 16 dies · 4 chains"
}

test "a search that finds nothing becomes a new die, which can be corrected" {
  tab = open_tab("/")
  press(tab, ["Find or add a back die"])
  tab.type("Search by telltale", "Hlao")
  press(tab, ["New die", "Ring", "Bottom left", "Try this die", "Edit Hlao"])
  tab.type("Name", "Halo")
  press(tab, ["Try this die"])
  expect text_of(tab, ".marker.fresh:has([data-flaw=ring])") == "Halo"
  expect tab.attribute(css(".fresh .telltale"), "transform") == "translate(-22 22)"
}

test "a name that's taken is refused, and a form that's left changes nothing" {
  tab = open_tab("/")
  add_die(tab, "front", "long CURL")
  expect tab.is_visible("You already have a front die called Long curl.")
  press(tab, ["Cancel"])
  expect tab.is_visible("Coin in hand? Tap its two dies.") and tab.count(css(".marker")) == 14
}

test "a pasted name is taken if it reads the same, and is blank if nothing of it shows" {
  tab = open_tab("/")
  add_die(tab, "front", each("Long\u{a0}curl", "Long curl\u{200b}"))
  expect tab.is_visible("You already have a front die called Long curl.")
  tab.type("Name", "\u{200e}")
  press(tab, ["Try this die"])
  expect text_of(tab, ".marker.fresh") == "Crack at top"
}
