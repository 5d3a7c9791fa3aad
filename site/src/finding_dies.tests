// Finding a die by its mark or its name.
import json
import test_tabs { css, open_tab, wait }
import ./helpers {
  add_die, begin_merge, chosen, listed, open_die, open_small_phone, press, saved_text, store_text,
  text_of, try_pair, verdict,
}
import ./rules/sample { sample_collection }

with test_tabs

const no_dies = "No die to show."

test "a die is found by a part of its name, among those of its own side" {
  tab = open_tab("/")
  press(tab, ["Find or add a front die"])
  tab.type("Search by telltale", "cr")
  expect text_of(tab, "[role=option] strong") == "Chipped crown | Collar cross | Cracked crown"
  expect text_of(tab, "[role=option] small")
    == "Chain C · 1 coin | Chain C · 1 coin | Chain A · 3 coins"
  press(tab, [css("[role=option] strong", text: "Collar cross")])
  expect text_of(tab, ".marker[aria-pressed=true]") == "Collar cross"
}

test "a flaw and a spot each narrow the list, and a second tap clears them" {
  set_time_limit(120s)
  tab = open_small_phone()
  press(tab, ["Find or add a front die", "Crack"])
  expect listed(tab) == "Cracked crown | Split chin"
  press(tab, ["Top"])
  expect listed(tab) == "Cracked crown"
  press(tab, ["Middle"])
  expect listed(tab) == "Close by | Cracked crown | Split chin"
  expect chosen(tab) == ["Crack", "Middle"]
  press(tab, ["Left"])
  expect listed(tab) == no_dies
  press(tab, ["Crack"])
  expect listed(tab) == "Long curl" and chosen(tab) == ["Left"]
  press(tab, ["Wedge", "Left"])
  expect listed(tab) == "Chipped crown" and chosen(tab) == ["Wedge"]

  press(tab, ["Top", "Cancel", "Find or add a front die"])
  expect chosen(tab) == []
  expect listed(tab)
    == "Chipped crown | Collar cross | Cracked crown | Long curl | Pearl earring | Ring nose | Split chin"
}

test "a die is found by a merged die's mark, however many merges back, until they're undone" {
  set_time_limit(120s)
  tab = open_small_phone()
  begin_merge(tab, "Front", "Chipped crown", "Cracked crown")
  press(tab, ["Merge dies", "Dismiss", "Find or add a front die", "Wedge", "Top right"])
  expect listed(tab) == "Cracked crown | as Chipped crown"
  press(tab, ["Crack"])
  expect listed(tab) == "Close by | Cracked crown"
  press(tab, ["Right"])
  expect listed(tab) == no_dies

  press(tab, ["Cancel"])
  begin_merge(tab, "Front", "Cracked crown", "Ring nose")
  press(tab, ["Merge dies", "Dismiss", "Find or add a front die", "Wedge", "Top right"])
  expect listed(tab) == "Ring nose | as Chipped crown"

  press(tab, ["Cancel"])
  open_die(tab, "Front", "Ring nose")
  press(tab, ["Undo merge of Cracked crown"])
  open_die(tab, "Front", "Cracked crown")
  press(tab, ["Undo merge of Chipped crown", "Dismiss"])
  press(tab, ["Find or add a front die", "Wedge", "Top right"])
  expect listed(tab) == "Chipped crown"
}

test "each row has its verdict, and those owned come first, then the rest of the chain" {
  set_time_limit(120s)
  tab = open_small_phone()
  press(tab, ["Front: Split chin", "Find or add a back die"])
  expect listed(tab)
    == [
      "Low moon | Owned ×1", "Wedge foot | Owned ×1", "Hollow heart | New", "Little cross | New",
      "Broken arm | Bridge", "Rim crack | Bridge", "Stray pellet | Bridge",
    ].join(" | ")

  press(tab, ["Cancel", "Dismiss"])
  add_die(tab, "front", "Squint")
  press(tab, ["Find or add a back die"])
  expect listed(tab)
    == [
      "Broken arm", "Hollow heart", "Little cross", "Low moon", "Rim crack", "Stray pellet",
      "Wedge foot",
    ]
      .map(name => "{name} | New")
      .join(" | ")
}

test "picking a row gives its verdict, and saves nothing" {
  set_time_limit(120s)
  tab = open_small_phone()
  saved = json.encode(sample_collection())
  store_text(tab, saved)
  press(tab, ["Front: Cracked crown", "Find or add a back die", "Crack"])
  expect listed(tab) == "Broken arm | Owned ×2 | Rim crack | Bridge"
  press(tab, ["Bottom left", css("[role=option]", showing: "Rim crack")])
  expect verdict(tab) == "Bridge! | Joins Chain A and Chain C into one chain of 7 dies."
  expect saved_text(tab) == saved
}

test "a twin is found by its mark, among the other dies" {
  set_time_limit(120s)
  tab = open_small_phone()
  try_pair(tab, "Cracked crown", "Broken arm")
  press(tab, ["Edit Cracked crown", "Merge"])
  expect listed(tab)
    == "Chipped crown | Collar cross | Long curl | Pearl earring | Ring nose | Split chin"
  press(tab, ["Crack"])
  expect listed(tab) == "Split chin"
  press(tab, ["Middle"])
  expect listed(tab) == "Close by | Split chin"
  press(tab, ["Top"])
  expect listed(tab) == no_dies
  press(tab, ["Crack", "Top right"])
  expect listed(tab) == "Chipped crown"
  press(tab, [css("[role=option]")])
  expect tab.is_visible("Which name stays?") and tab.is_visible("Keep the name Chipped crown")
}

test "typed words narrow what a mark has found, and Enter picks the first row" {
  set_time_limit(120s)
  tab = open_small_phone()
  press(tab, ["Find or add a front die"])
  tab.type("Search by telltale", "crown")
  press(tab, ["Crack"])
  expect listed(tab) == "Cracked crown"
  tab.type("Search by telltale", "chin")
  press(tab, ["Top"])
  expect listed(tab) == no_dies
  press(tab, ["Middle"])
  expect listed(tab) == "Close by | Split chin"
  tab.press_in("Search by telltale", "enter")
  wait(400ms)
  expect tab.is_visible("Edit Split chin")
}
