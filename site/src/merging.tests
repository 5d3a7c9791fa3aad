// Merging two dies, and undoing that.
import test_tabs { css, open_tab }
import ./helpers {
  begin_merge, drawn_lines, open_die, press, sample_lines, sample_totals, text_of, totals,
}

with test_tabs

test "only the other dies of the same side are offered for a merge" {
  tab = open_tab("/")
  open_die(tab, "Front", "Cracked crown")
  press(tab, ["Merge"])
  tab.type("Search by telltale", "cr")
  expect text_of(tab, "[role=option] strong") == "Chipped crown | Collar cross"
}

test "a merge keeps every coin under the chosen name, and Undo returns them" {
  tab = open_tab("/")
  begin_merge(tab, "Back", "Broken arm", "Stray pellet")
  press(tab, ["Keep the name Broken arm"])
  expect tab.has_text(css("dialog"), "Broken arm will have 4 coins.")
  press(tab, ["Merge dies"])
  expect totals(tab) == "12 coins · 13 dies · 3 chains" and text_of(tab, ".count") == "×3"
  expect drawn_lines(tab).has("Ring nose + Broken arm")
  press(tab, ["Undo"])
  expect drawn_lines(tab) == sample_lines and text_of(tab, ".count") == "×2"
}

test "a merge can be undone on another day, and a coin bought since then stays" {
  tab = open_tab("/")
  begin_merge(tab, "Front", "Chipped crown", "Cracked crown")
  press(tab, ["Merge dies"])
  expect totals(tab) == "12 coins · 13 dies · 2 chains"
  press(tab, ["Back: Low moon", "Keep coin"])
  tab.reload()
  open_die(tab, "Front", "Cracked crown")
  expect text_of(tab, ".merged small") == "Brought 1 coin"
  press(tab, ["Undo merge of Chipped crown"])
  expect drawn_lines(tab) == (sample_lines + ["Cracked crown + Low moon"]).sorted()
}

test "a die's sheet lists its own merges first, and counts the coins that each has brought" {
  tab = open_tab("/")
  for (gone, kept) in [
    ("Chipped crown", "Collar cross"),
    ("Collar cross", "Cracked crown"),
    ("Split chin", "Cracked crown"),
  ] {
    begin_merge(tab, "Front", gone, kept)
    press(tab, ["Merge dies"])
  }

  expect totals(tab) == "12 coins · 11 dies · 1 chain"
  open_die(tab, "Front", "Cracked crown")
  expect text_of(tab, ".merged strong") == "Split chin | Collar cross | Chipped crown"
  expect text_of(tab, ".merged small") == "Brought 2 coins | Brought 2 coins | Brought 1 coin"
  press(tab, ["Undo merge of Chipped crown"])
  expect tab.is_visible("Made Chipped crown its own die again.")
  expect totals(tab) == "12 coins · 12 dies · 1 chain"
  open_die(tab, "Front", "Cracked crown")
  expect text_of(tab, ".merged strong") == "Split chin | Collar cross"
  expect text_of(tab, ".merged small") == "Brought 2 coins | Brought 1 coin"
}

test "a merge that's canceled changes nothing" {
  tab = open_tab("/")
  begin_merge(tab, "Front", "Chipped crown", "Cracked crown")
  press(tab, ["Cancel"])
  expect totals(tab) == sample_totals and drawn_lines(tab) == sample_lines
}
