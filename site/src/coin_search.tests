// My coins finds a coin by the words that the page writes for it, or once wrote.
import test_tabs { open_tab }
import ./helpers { begin_merge, coins_found, open_die, press }

with test_tabs

test "a coin is found by its pair or its number, as the page writes them" {
  tab = open_tab("/")
  press(tab, ["My coins"])
  expect coins_found(tab, "Ring nose + Stray pellet") == "5"
  expect coins_found(tab, "Cracked crown + Broken arm") == "8 | 1"
  expect coins_found(tab, "No. 5") == "5"
  expect coins_found(tab, "no. 1") == "1"
  expect coins_found(tab, "5") == "5 | 4"
  expect coins_found(tab, "No. 13") == "" and tab.is_visible("No results")
}

test "a coin is found by a die that was merged into one of its own, until that's undone" {
  tab = open_tab("/")
  for (gone, kept, found) in [
    ("Chipped crown", "Cracked crown", "8 | 6 | 3 | 1"),
    ("Cracked crown", "Ring nose", "8 | 6 | 5 | 3 | 1"),
  ] {
    begin_merge(tab, "Front", gone, kept)
    press(tab, ["Merge dies", "Dismiss", "My coins"])
    expect coins_found(tab, "Chipped") == found
    press(tab, ["Done"])
  }

  for (gone, kept) in [("Cracked crown", "Ring nose"), ("Chipped crown", "Cracked crown")] {
    open_die(tab, "Front", kept)
    press(tab, ["Undo merge of {gone}"])
  }

  press(tab, ["Dismiss", "My coins"])
  expect coins_found(tab, "Chipped") == "6"
}
