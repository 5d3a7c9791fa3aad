// Picking two dies, and reading the verdict.
import test_tabs { css, open_tab }
import ./helpers {
  drawn_lines, open_small_phone, press, sample_lines, sample_totals, text_of, totals, try_pair,
  verdict,
}

with test_tabs

test "a pair that's owned is a duplicate, and its coins are listed" {
  tab = open_tab("/")
  try_pair(tab, "Cracked crown", "Broken arm")
  expect verdict(tab)
    == "Duplicate | You own 2 of this pair: No. 1 (Grandad's, worn smooth), No. 8 (Clipped)."
  expect text_of(tab, ".trial-tag") == "Owned"
}

test "two dies of one chain with no coin between them are a new pairing" {
  tab = open_tab("/")
  try_pair(tab, "Long curl", "Little cross")
  expect verdict(tab)
    == "New pairing | Both dies are in Chain B, but you have no coin of this pair."
  expect text_of(tab, ".trial-tag") == "New"
}

test "dies of separate chains are a bridge, and the dashed line runs between them" {
  tab = open_tab("/")
  try_pair(tab, "Collar cross", "Low moon")
  expect verdict(tab) == "Bridge! | Joins Chain B and Chain C into one chain of 10 dies."
  expect drawn_lines(tab, ".trial-line") == ["Collar cross + Low moon"]
  expect text_of(tab, ".trial-tag") == "Bridge"
  expect text_of(tab, ".slot strong") == "Collar cross | Low moon"
  tab.click("Dismiss")
  expect tab.count(css(".trial-line, .verdict, .marker[aria-pressed=true]")) == 0
  expect drawn_lines(tab) == sample_lines
}

test "a second front takes the place of the first, and a second tap lets go" {
  tab = open_tab("/")
  tab.click("Front: Long curl")
  tab.click("Front: Ring nose")
  expect text_of(tab, ".marker[aria-pressed=true]") == "Ring nose"
  expect tab.is_visible("Now tap its back die.")
  try_pair(tab, "Ring nose", "Low moon")
  expect text_of(tab, ".marker[aria-pressed=true]") == "Low moon"
  expect tab.is_visible("Now tap its front die.")
}

test "README.md's example runs as it's shown" {
  set_time_limit(120s)
  tab = open_small_phone()
  expect totals(tab) == sample_totals and tab.is_visible("Coin in hand? Tap its two dies.")
  press(tab, ["Front: Cracked crown"])
  expect tab.is_visible("Now tap its back die.")
  press(tab, ["Back: Broken arm"])
  expect verdict(tab)
    == "Duplicate | You own 2 of this pair: No. 1 (Grandad's, worn smooth), No. 8 (Clipped)."
  press(tab, ["Dismiss", "Front: Long curl", "Back: Little cross"])
  expect verdict(tab)
    == "New pairing | Both dies are in Chain B, but you have no coin of this pair."
  press(tab, ["Front: Ring nose"])
  expect verdict(tab) == "Bridge! | Joins Chain A and Chain B into one chain of 11 dies."
  press(tab, ["Keep coin"])
  expect tab.is_visible("Kept coin No. 13, joining two chains.")
  expect totals(tab) == "13 coins · 14 dies · 2 chains"
  press(tab, ["More", "Undo last change"])
  expect totals(tab) == sample_totals and drawn_lines(tab) == sample_lines
}
