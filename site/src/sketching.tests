// A sketch's form lists the dies that already have its mark.
import test_tabs { css, wait }
import ./helpers { chosen, listed, open_die, open_small_phone, press, text_of, totals, verdict }

with test_tabs

test "a new die starts as what was searched for, and lists its mark's dies whatever its name" {
  set_time_limit(120s)
  tab = open_small_phone()
  press(tab, ["Find or add a front die", "Crack", "Top"])
  tab.type("Search by telltale", "chin")
  press(tab, ["New die"])
  expect tab.value("Name") == "chin" and chosen(tab) == ["Crack", "Top"]
  expect listed(tab) == "Is it one of these? | Cracked crown"
  press(tab, ["Bottom"])
  expect listed(tab) == "Is it one of these? | Split chin"
  press(tab, ["Middle"])
  expect listed(tab) == "" and tab.is_visible("No front die has this mark yet.")

  for (choice, flaw, spot) in [("Wedge", "Wedge", "Top"), ("Left", "Crack", "Left")] {
    press(tab, ["Cancel", "Find or add a front die", choice, "New die"])
    expect chosen(tab) == [flaw, spot]
  }
}

test "a sketch can go on beside a die with its mark, and that die can then take its place" {
  set_time_limit(120s)
  tab = open_small_phone()
  press(tab, ["Front: Ring nose", "Find or add a back die", "Ring", "Top"])
  expect listed(tab) == "Close by | Hollow heart | Bridge"
  press(tab, ["New die"])
  expect tab.attribute("Name", "placeholder") == "Ring at top" and listed(tab) == ""
  press(tab, ["Middle"])
  expect listed(tab) == "Is it one of these? | Hollow heart | Bridge"
  press(tab, ["Try this die"])
  expect verdict(tab) == "New pairing | Adds a die to Chain A, making 5 dies."
  press(tab, ["Edit Ring at middle", css(".lookalike", showing: "Hollow heart")])
  expect verdict(tab) == "Bridge! | Joins Chain A and Chain B into one chain of 11 dies."
  expect tab.count(css("dialog, .marker.fresh")) == 0
  press(tab, ["Keep coin"])
  expect totals(tab) == "13 coins · 14 dies · 2 chains"
}

test "Enter in the name tries the sketch, and not a die that's listed" {
  set_time_limit(120s)
  tab = open_small_phone()
  press(tab, ["Find or add a front die", "New die"])
  expect listed(tab) == "Is it one of these? | Cracked crown"
  tab.type("Name", "Squint")
  tab.press_in("Name", "enter")
  wait(400ms)
  expect text_of(tab, ".marker[aria-pressed=true]") == "Squint"
}

test "Rename lists no dies" {
  set_time_limit(120s)
  tab = open_small_phone()
  open_die(tab, "Front", "Cracked crown")
  press(tab, ["Rename", "Bottom"])
  expect chosen(tab) == ["Crack", "Bottom"] and not tab.has_text(css("dialog"), "Split chin")
}
