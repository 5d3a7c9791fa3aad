// Keeping the coin in the hand.
import json
import test_tabs { css, open_tab }
import ./helpers {
  add_die, drawn_lines, press, sample_lines, sample_totals, saved_text, store_text, text_of, totals,
  try_pair, verdict,
}
import ./rules/sample { sample_collection }

with test_tabs

test "a bridge that's kept joins its chains, and is a duplicate the next time" {
  tab = open_tab("/")
  try_pair(tab, "Ring nose", "Hollow heart")
  tab.click("Keep coin")
  expect tab.is_visible("Kept coin No. 13, joining two chains.")
  expect tab.count(css(".trial-line")) == 0
  tab.reload()
  expect totals(tab) == "13 coins · 14 dies · 2 chains"
  expect text_of(tab, ".band h2") == "Chain A 11 coins | Chain B 2 coins"
  expect drawn_lines(tab) == (sample_lines + ["Ring nose + Hollow heart"]).sorted()
  try_pair(tab, "Ring nose", "Hollow heart")
  expect verdict(tab) == "Duplicate | You own 1 of this pair: No. 13."
}

test "a duplicate that's kept is counted on its line" {
  tab = open_tab("/")
  tab.click("Front: Cracked crown")
  expect tab.is_disabled("Keep coin")
  tab.click("Back: Broken arm")
  tab.click("Keep coin")
  expect drawn_lines(tab) == sample_lines and text_of(tab, ".count") == "×3"
}

fn sample_with_used_up(counter: Str) -> Text {
  json.encode(sample_collection()).replace(counter, "{counter.cut(':').0}:9223372036854775807")
}

test "a coin is refused if no number is left for it, and its trial stays" {
  tab = open_tab("/")
  saved = sample_with_used_up(`"next_coin":13`)
  store_text(tab, saved)
  try_pair(tab, "Ring nose", "Low moon")
  press(tab, ["Keep coin"])
  expect tab.is_visible("No number is left for another coin.")
  expect text_of(tab, ".verdict h2") == "Bridge!" and totals(tab) == sample_totals
  expect saved_text(tab) == saved
}

test "with no number left for a die, only a coin with a sketched one is refused" {
  tab = open_tab("/")
  saved = sample_with_used_up(`"next_die":15`)
  store_text(tab, saved)
  add_die(tab, "front", "Squint")
  press(tab, ["Back: Low moon", "Keep coin"])
  expect tab.is_visible("No number is left for a new die.")
  expect drawn_lines(tab, ".trial-line") == ["Squint + Low moon"]
  expect saved_text(tab) == saved

  press(tab, ["Front: Ring nose", "Keep coin"])
  expect totals(tab) == "13 coins · 14 dies · 2 chains"
}
