// The page as it opens.
import test_tabs { open_tab }
import ./helpers { drawn_lines, press, sample_lines, sample_totals, text_of, totals }

with test_tabs

test "the diagram has a line for each pair that's owned, and counts the coins" {
  tab = open_tab("/")
  expect drawn_lines(tab) == sample_lines
  expect totals(tab) == sample_totals
  expect text_of(tab, ".band h2") == "Chain A 4 coins | Chain B 6 coins | Chain C 2 coins"
  expect text_of(tab, ".count") == "×2"
}

test "each die is drawn with its telltale" {
  tab = open_tab("/")
  expect text_of(tab, ".marker:has([data-flaw=crack])")
    == "Cracked crown | Broken arm | Split chin | Rim crack"
}

test "the sample says that it's made up, and an empty series says how to begin" {
  tab = open_tab("/")
  expect tab.is_visible("A made-up series. Start your own from More.")
  press(tab, ["More", "Start a new series"])
  tab.type("Name of the series", "Short cross")
  press(tab, ["Start", "Replace it"])
  expect not tab.is_visible("A made-up series. Start your own from More.")
  expect tab.is_visible("No dies yet. Add the front and the back of your first coin, and keep it.")
}
