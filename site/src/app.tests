import test_tabs { open_tab }
import ./helpers { drawn_lines, sample_lines, sample_totals, text_of, totals }

with test_tabs

test "the diagram has a line for each pair that's owned, and counts the coins" {
  tab = open_tab("/")
  expect drawn_lines(tab) == sample_lines
  expect totals(tab) == sample_totals
  expect text_of(tab, ".band h2") == "Chain A 4 coins | Chain B 6 coins | Chain C 2 coins"
  expect text_of(tab, ".count") == "×2"
}

test "each die is drawn with its telltale" {
  tab = open_tab("/")
  expect text_of(tab, ".marker:has([data-flaw=crack])")
    == "Cracked crown | Broken arm | Split chin | Rim crack"
}
