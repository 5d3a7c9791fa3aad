// Putting right a coin that was kept with the wrong die.
import json
import test_tabs { css, open_tab, wait }
import ./helpers {
  begin_merge, change_die, coin_sheet, drawn_lines, has_sheet, listed, open_coin, open_die,
  open_small_phone, press, sample_lines, saved_text, tap_beside, text_of, totals, try_pair, verdict,
}
import ./rules/sample { sample_collection }

with test_tabs

test "a changed back outlasts a reload, and the verdicts follow it" {
  set_time_limit(120s)
  tab = open_coin(5)
  change_die(tab, "back", "Hollow heart")
  expect coin_sheet(tab) == "Ring nose | Hollow heart | Sharp portrait"
  expect saved_text(tab) is none and drawn_lines(tab) == sample_lines
  press(tab, ["Save"])
  expect tab.is_visible("Saved coin No. 5 as Ring nose + Hollow heart.")
  tab.reload()
  expect totals(tab) == "12 coins · 14 dies · 3 chains"
  try_pair(tab, "Ring nose", "Hollow heart")
  expect verdict(tab) == "Duplicate | You own 1 of this pair: No. 5 (Sharp portrait)."
  press(tab, ["Back: Stray pellet"])
  expect verdict(tab) == "Bridge! | Joins Chain A and Chain B into one chain of 11 dies."
}

test "a corrected coin keeps its number, and its place in My coins and among duplicates" {
  set_time_limit(120s)
  tab = open_coin(3)
  change_die(tab, "front", "Ring nose")
  press(tab, ["Save"])
  expect totals(tab) == "12 coins · 14 dies · 4 chains"
  expect tab.texts(css("tbody tr > :first-child")) == List.filled_by(12, at => "{12 - at}")
  expect tab.texts(css("td strong"))[9] == "Ring nose + Stray pellet"
  press(tab, ["Done"])
  try_pair(tab, "Ring nose", "Stray pellet")
  expect verdict(tab)
    == "Duplicate | You own 2 of this pair: No. 3 (Weak on the face), No. 5 (Sharp portrait)."
}

test "a die that's left with no coin stays on the diagram, and can be removed" {
  set_time_limit(120s)
  tab = open_coin(11)
  change_die(tab, "front", "Cracked crown")
  press(tab, ["Save", "Done"])
  expect totals(tab) == "12 coins · 14 dies · 2 chains"
  open_die(tab, "Front", "Collar cross")
  expect text_of(tab, ".die-summary small") == "No coin yet"
  press(tab, ["Remove this die"])
  expect totals(tab) == "12 coins · 13 dies · 2 chains"
}

test "both dies and the note are saved as one step" {
  set_time_limit(120s)
  tab = open_coin(1)
  tab.type("Note", "Looked again")
  change_die(tab, "front", "Ring nose")
  change_die(tab, "back", "Rim crack")
  press(tab, ["Save", "Done"])
  expect totals(tab) == "12 coins · 14 dies · 2 chains"
  try_pair(tab, "Ring nose", "Rim crack")
  expect verdict(tab) == "Duplicate | You own 1 of this pair: No. 1 (Looked again)."
  press(tab, ["Dismiss", "More", "Undo last change"])
  expect saved_text(tab) == json.encode(sample_collection())
  press(tab, ["My coins", "Edit coin 1"])
  expect coin_sheet(tab) == "Cracked crown | Broken arm | Grandad's, worn smooth"
}

test "the search goes by name, with no verdicts or New die, and a tap beside it returns" {
  set_time_limit(120s)
  tab = open_coin(4)
  tab.type("Note", "Bent")
  press(tab, ["Change front"])
  expect listed(tab).split_text(" | ").list() == [
    "Chipped crown", "Collar cross", "Cracked crown", "Long curl", "Pearl earring", "Ring nose",
    "Split chin",
  ]
  expect not tab.is_visible("New die")
  press(tab, ["Crack", "Middle"])
  expect listed(tab) == "Close by | Cracked crown | Split chin"
  tap_beside(tab)
  expect coin_sheet(tab) == "Split chin | Low moon | Bent"
}

type Exit = cancel | escape | tap | drag

test "every way out of the search returns to the sheet as it was, time after time" {
  set_time_limit(120s)
  tab = open_small_phone()
  press(tab, ["My coins", "Edit coin 4"])
  change_die(tab, "back", "Rim crack")
  tab.type("Note", " Bent ")
  place = tab.bounding_box("Save")
  for exit in Exit.all[..] + Exit.all {
    press(tab, ["Change back"])
    expect tab.value("Search by telltale") == ""
    tab.type("Search by telltale", "moon")
    match exit {
      :cancel => tab.click("Cancel")
      :escape => tab.press("escape")
      :tap => tap_beside(tab)
      :drag => {
        tab.finger_down(css("dialog h2"), 100.0, 10.0)
        for _ in 0..4 { tab.finger_move(css("dialog h2"), 100.0, 110.0) }
        tab.finger_up()
      }
    }

    wait(1s)
    expect coin_sheet(tab) == "Split chin | Rim crack |  Bent "
    expect tab.bounding_box("Save") == place
  }

  expect saved_text(tab) is none
}

test "a tap beside a changed sheet does nothing, Cancel forgets it, and its own die is no change" {
  set_time_limit(120s)
  tab = open_coin(4)
  change_die(tab, "back", "Rim crack")
  tap_beside(tab)
  expect coin_sheet(tab) == "Split chin | Rim crack | Spring fair, £45"
  press(tab, ["Cancel", "Edit coin 4"])
  expect coin_sheet(tab) == "Split chin | Low moon | Spring fair, £45" and saved_text(tab) is none
  change_die(tab, "back", "Low moon")
  press(tab, ["Save", "Done", "More"])
  expect tab.is_disabled("Undo last change") and drawn_lines(tab) == sample_lines
}

test "a tap beside the sheet closes it again once the coin's own die is picked back" {
  set_time_limit(120s)
  tab = open_coin(4)
  for name in ["Ring nose", "Split chin"] { change_die(tab, "front", name) }
  tap_beside(tab)
  expect not has_sheet(tab)
}

test "Undo merge still takes back a coin whose own die was picked, but not one that was moved" {
  tab = open_tab("/")
  begin_merge(tab, "Front", "Cracked crown", "Ring nose")
  press(tab, ["Merge dies", "Dismiss", "My coins", "Edit coin 1"])
  change_die(tab, "front", "Long curl")
  press(tab, ["Save", "Edit coin 3"])
  for name in ["Long curl", "Ring nose"] { change_die(tab, "front", name) }
  change_die(tab, "back", "Rim crack")
  press(tab, ["Save", "Done"])
  open_die(tab, "Front", "Ring nose")
  press(tab, ["Undo merge of Cracked crown", "Dismiss", "My coins", "Edit coin 1"])
  expect coin_sheet(tab) == "Long curl | Broken arm | Grandad's, worn smooth"
  press(tab, ["Cancel", "Edit coin 3"])
  expect coin_sheet(tab) == "Cracked crown | Rim crack | Weak on the face"
}

test "Remove this coin asks about the saved dies, and a no keeps the pick" {
  tab = open_tab("/")
  press(tab, ["My coins", "Edit coin 7"])
  change_die(tab, "back", "Rim crack")
  press(tab, ["Remove this coin"])
  expect text_of(tab, "dialog.confirm p") == "Long curl + Low moon, with no note."
  press(tab, ["Leave it"])
  expect coin_sheet(tab) == "Long curl | Rim crack | "
}
