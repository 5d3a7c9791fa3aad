// Sketching a new die, in a form that lists the dies that already have its mark.
import test_tabs { css, open_tab, wait }
import ./helpers {
  add_die, chosen, drawn_lines, listed, open_die, open_small_phone, press, sample_lines,
  sample_totals, text_of, totals, verdict,
}

with test_tabs

test "a new die joins the collection only if its coin is kept" {
  tab = open_tab("/")
  add_die(tab, "front", "Squint")
  press(tab, ["Back: Rim crack"])
  expect verdict(tab) == "New pairing | Adds a die to Chain C, making 4 dies."
  expect drawn_lines(tab, ".trial-line") == ["Squint + Rim crack"]
  expect totals(tab) == sample_totals
  is_kept = each(true, false)
  press(tab, [if is_kept { "Keep coin" } else { "Dismiss" }])
  expect tab.is_visible("Front: Squint") == is_kept
  tab.reload()
  expect totals(tab) == (if is_kept { "13 coins · 15 dies · 3 chains" } else { sample_totals })
  expect drawn_lines(tab)
    == (if is_kept { sample_lines + ["Squint + Rim crack"] } else { sample_lines })
}

test "two new dies start a chain, and need no typing" {
  tab = open_tab("/")
  add_die(tab, "front", "")
  add_die(tab, "back", " ")
  expect verdict(tab) == "New pairing | You have no coin from either die. It starts a new chain."
  expect drawn_lines(tab, ".trial-line") == ["Crack at top + Crack at top"]
  press(tab, ["Keep coin"])
  expect totals(tab) == "13 coins · 16 dies · 4 chains"
}

test "a search that finds nothing becomes a new die, which can be corrected" {
  tab = open_tab("/")
  press(tab, ["Find or add a back die"])
  tab.type("Search by telltale", "Hlao")
  press(tab, ["New die", "Ring", "Bottom left", "Try this die", "Edit Hlao"])
  tab.type("Name", "Halo")
  press(tab, ["Try this die"])
  expect text_of(tab, ".marker.fresh:has([data-flaw=ring])") == "Halo"
  expect tab.attribute(css(".fresh .telltale"), "transform") == "translate(-22 22)"
}

test "a new die starts as what was searched for, and lists its mark's dies whatever its name" {
  set_time_limit(120s)
  tab = open_small_phone()
  press(tab, ["Find or add a front die", "Crack", "Top"])
  tab.type("Search by telltale", "chin")
  press(tab, ["New die"])
  expect tab.value("Name") == "chin" and chosen(tab) == ["Crack", "Top"]
  expect listed(tab) == "Is it one of these? | Cracked crown"
  press(tab, ["Bottom"])
  expect listed(tab) == "Is it one of these? | Split chin"
  press(tab, ["Middle"])
  expect listed(tab) == "" and tab.is_visible("No front die has this mark yet.")

  for (choice, flaw, spot) in [("Wedge", "Wedge", "Top"), ("Left", "Crack", "Left")] {
    press(tab, ["Cancel", "Find or add a front die", choice, "New die"])
    expect chosen(tab) == [flaw, spot]
  }
}

test "a sketch can go on beside a die with its mark, and that die can then take its place" {
  set_time_limit(120s)
  tab = open_small_phone()
  press(tab, ["Front: Ring nose", "Find or add a back die", "Ring", "Top"])
  expect listed(tab) == "Close by | Hollow heart | Bridge"
  press(tab, ["New die"])
  expect tab.attribute("Name", "placeholder") == "Ring at top" and listed(tab) == ""
  press(tab, ["Middle"])
  expect listed(tab) == "Is it one of these? | Hollow heart | Bridge"
  press(tab, ["Try this die"])
  expect verdict(tab) == "New pairing | Adds a die to Chain A, making 5 dies."
  press(tab, ["Edit Ring at middle", css(".lookalike", showing: "Hollow heart")])
  expect verdict(tab) == "Bridge! | Joins Chain A and Chain B into one chain of 11 dies."
  expect tab.count(css("dialog, .marker.fresh")) == 0
  press(tab, ["Keep coin"])
  expect totals(tab) == "13 coins · 14 dies · 2 chains"
}

test "Enter in the name tries the sketch, and not a die that's listed" {
  set_time_limit(120s)
  tab = open_small_phone()
  press(tab, ["Find or add a front die", "New die"])
  expect listed(tab) == "Is it one of these? | Cracked crown"
  tab.type("Name", "Squint")
  tab.press_in("Name", "enter")
  wait(400ms)
  expect text_of(tab, ".marker[aria-pressed=true]") == "Squint"
}

test "Rename lists no dies" {
  set_time_limit(120s)
  tab = open_small_phone()
  open_die(tab, "Front", "Cracked crown")
  press(tab, ["Rename", "Bottom"])
  expect chosen(tab) == ["Crack", "Bottom"] and not tab.has_text(css("dialog"), "Split chin")
}
