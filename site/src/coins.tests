import test_tabs { css, open_tab, wait }
import ./helpers { drawn_lines, open_die, press, sample_lines, text_of, totals, try_pair, verdict }

with test_tabs

test "the coins are listed newest first, and can be searched by either die" {
  tab = open_tab("/")
  press(tab, ["My coins"])
  expect tab.count(css("td strong")) == 12
  tab.type("Search coins", "moon")
  wait(1s)
  expect text_of(tab, "td strong") == "Long curl + Low moon | Split chin + Low moon"
  expect text_of(tab, "tbody tr > :first-child") == "7 | 4"
}

test "a note shows up when its coin is offered again, unless it was canceled" {
  tab = open_tab("/")
  press(tab, ["My coins"])
  for (note, button) in [(" Holed ", "Save"), ("Perfect", "Cancel")] {
    press(tab, ["Edit coin 7"])
    tab.type("Note", note)
    press(tab, [button])
  }

  press(tab, ["Done"])
  try_pair(tab, "Long curl", "Low moon")
  expect verdict(tab) == "Duplicate | You own 1 of this pair: No. 7 (Holed)."
}

test "removing a coin can break a chain in two, and Undo mends it" {
  tab = open_tab("/")
  press(tab, ["My coins", "Edit coin 4", "Remove this coin", "Remove it"])
  expect totals(tab) == "11 coins · 14 dies · 4 chains"
  expect drawn_lines(tab) == sample_lines.filter(line => line != "Split chin + Low moon")
  press(tab, ["Undo"])
  expect drawn_lines(tab) == sample_lines
}

test "a die outlives its last coin, is no chain to bridge to, and can then be removed" {
  tab = open_tab("/")
  open_die(tab, "Front", "Ring nose")
  expect not tab.is_visible("Remove this die")
  press(tab, [
    "Done", "Dismiss", "My coins", "Edit coin 5", "Remove this coin", "Remove it", "Done",
  ])

  expect text_of(tab, ".band.loose") == "No coin yet"
  try_pair(tab, "Ring nose", "Low moon")
  expect verdict(tab) == "New pairing | Adds a die to Chain B, making 8 dies."
  press(tab, ["Edit Ring nose", "Remove this die"])
  expect totals(tab) == "11 coins · 13 dies · 3 chains" and tab.is_disabled("Keep coin")
}
