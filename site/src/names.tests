// Which names a die can be given, and the one that it gets when its field is left blank.
import json
import random
import test_tabs { BrowserTab, css, open_tab }
import ./helpers {
  add_die, begin_merge, coins_found, drawn_lines, listed, open_die, press, rename_die, restore,
  sample_lines, seed_count, store, store_text, text_of, totals, try_pair, verdict,
}
import ./rules/builders { fresh, sample_id }
import ./rules/collection { Collection }
import ./rules/dies { DieId, Flaw, Side, Spot, Telltale }
import ./rules/sample { sample_collection }

with test_tabs

const cracked_crown = sample_id("Cracked crown")

// Typed names.

test "a die keeps its lines and its mark when it's renamed, and the trial goes on" {
  tab = open_tab("/")
  try_pair(tab, "Long curl", "Rim crack")
  press(tab, ["Edit Long curl"])
  expect text_of(tab, ".entries strong") == "With Hollow heart | With Low moon"
  expect text_of(tab, ".entries small") == "No. 2 (Full flan, old toning) | No. 7"
  press(tab, ["Rename"])
  tab.type("Name", "Long lock")
  press(tab, ["Save"])
  expect drawn_lines(tab) == sample_lines.map(line => line.replace("Long curl", "Long lock"))
  expect text_of(tab, ".marker.front:has([data-flaw=crescent])") == "Long lock"
  expect drawn_lines(tab, ".trial-line") == ["Long lock + Rim crack"]
}

test "a name that's taken is refused, and a form that's left changes nothing" {
  tab = open_tab("/")
  add_die(tab, "front", "long CURL")
  expect tab.is_visible("You already have a front die called Long curl.")
  press(tab, ["Cancel"])
  expect tab.is_visible("Coin in hand? Tap its two dies.") and tab.count(css(".marker")) == 14
}

test "a name that's too long is refused until it's retyped, and Dismiss forgets the name" {
  tab = open_tab("/")
  add_die(tab, "front", "W".repeat(29))
  expect text_of(tab, ".problem") == "Use 1 to 28 letters, so that it fits the diagram."
  tab.type("Name", "Squint")
  expect tab.count(css(".problem")) == 0
  press(tab, ["Try this die", "Dismiss", "Find or add a front die", "New die"])
  expect tab.value("Name") == "" and offer(tab) == "Crack at top"
}

test "a pasted name is taken if it reads the same, and is blank if nothing of it shows" {
  tab = open_tab("/")
  add_die(tab, "front", each("Long\u{a0}curl", "Long curl\u{200b}"))
  expect tab.is_visible("You already have a front die called Long curl.")
  tab.type("Name", "\u{200e}")
  press(tab, ["Try this die"])
  expect text_of(tab, ".marker.fresh") == "Crack at top"
}

test "an accent alone is a name, and a sketch reopens with its typed name tidied" {
  tab = open_tab("/")
  (typed, name) = each(("\u{301}", "\u{301}"), ("  Bent   nose ", "Bent nose"))
  add_die(tab, "front", typed)
  press(tab, [css(".slot:not(.vacant)")])
  expect tab.value("Name") == name
}

// A name is the same name whatever its accents, or its kind of apostrophe.

fn open_with_front(name: Str) -> BrowserTab {
  tab = open_tab("/")
  add_die(tab, "front", name)
  press(tab, ["Back: Low moon", "Keep coin"])
  tab
}

fn dies_found(tab: BrowserTab, typed: Str) -> Text {
  tab.type("Search by telltale", typed)
  listed(tab)
}

test "every search finds a die by the other apostrophe" {
  set_time_limit(120s)
  tab = open_with_front("King’s nose")
  expect totals(tab) == "13 coins · 15 dies · 3 chains"
  press(tab, ["Find or add a front die"])
  expect dies_found(tab, "King's") == "King’s nose"
  press(tab, ["Cancel", "My coins"])
  expect coins_found(tab, "King's") == "13"
  press(tab, ["Edit coin 13", "Change front"])
  expect dies_found(tab, "King's") == "King’s nose"
  press(tab, ["Cancel", "Cancel", "Done", "Front: Ring nose", "Edit Ring nose", "Merge"])
  expect dies_found(tab, "King's") == "King’s nose"
}

test "another apostrophe doesn't make a second die, so an owned pair stays a duplicate" {
  set_time_limit(120s)
  tab = open_with_front("King’s nose")
  add_die(tab, "front", "King's nose")
  expect text_of(tab, ".problem") == "You already have a front die called King’s nose."
  press(tab, ["Cancel"])
  rename_die(tab, "Front", "Ring nose", "kingʼs nose")
  expect text_of(tab, ".problem") == "You already have a front die called King’s nose."
  press(tab, ["Cancel"])
  add_die(tab, "back", "King's nose")
  expect text_of(tab, ".marker.back.fresh") == "King's nose"
  try_pair(tab, "King’s nose", "Low moon")
  expect verdict(tab) == "Duplicate | You own 1 of this pair: No. 13."
}

test "a name shows with its accents, and is found with or without them" {
  set_time_limit(120s)
  tab = open_with_front("Écu mark")
  expect text_of(tab, ".marker[aria-label='Front: Écu mark']") == "Écu mark"
  press(tab, ["Find or add a front die"])
  for typed in ["ecu", "ÉCU"] { expect dies_found(tab, typed) == "Écu mark" }
  expect dies_found(tab, "Crówn") == "Chipped crown | Cracked crown"
  press(tab, ["Cancel", "My coins"])
  for typed in ["ecu", "ÉCU"] { expect coins_found(tab, typed) == "13" }
}

test "a name is taken without its accents, even once its die is merged" {
  tab = open_with_front("Écu mark")
  add_die(tab, "front", "Ecu mark")
  expect text_of(tab, ".problem") == "You already have a front die called Écu mark."
  press(tab, ["Cancel"])
  begin_merge(tab, "Front", "Écu mark", "Ring nose")
  press(tab, ["Merge dies", "Dismiss"])
  add_die(tab, "front", "Ecu mark")
  expect text_of(tab, ".problem") == "You already have a merged die called Écu mark."
}

test "a die can respell its own name, which is then taken in the old spelling too" {
  tab = open_tab("/")
  rename_die(tab, "Front", "Ring nose", "RÍNG NOSE")
  expect tab.is_visible("Saved RÍNG NOSE.")
  rename_die(tab, "Front", "Long curl", "Ring nose")
  expect text_of(tab, ".problem") == "You already have a front die called RÍNG NOSE."
}

// As it was saved when the two apostrophes made two names.
fn two_kings() -> Text {
  var owned = sample_collection()
  _ = owned.keep(fresh("King’s nose"), :known(sample_id("Low moon")))
  _ = owned.keep(fresh("Unnamed"), :known(sample_id("Rim crack")))
  json.encode(owned).replace("Unnamed", "King's nose")
}

test "a collection with two such names opens with both dies, which can be merged and parted" {
  tab = open_tab("/")
  if each(true, false) {
    store_text(tab, two_kings())
    tab.reload()
  } else {
    restore(tab, two_kings())
    press(tab, ["Replace it"])
  }

  expect totals(tab) == "14 coins · 16 dies · 3 chains"
  press(tab, ["Find or add a front die"])
  expect dies_found(tab, "King's") == "King's nose | King’s nose"
  press(tab, ["Cancel"])
  begin_merge(tab, "Front", "King's nose", "King’s nose")
  press(tab, ["Merge dies"])
  expect totals(tab) == "14 coins · 15 dies · 2 chains"
  open_die(tab, "Front", "King’s nose")
  press(tab, ["Undo merge of King's nose"])
  expect drawn_lines(tab).filter(line => line.starts_with("King"))
    == ["King's nose + Rim crack", "King’s nose + Low moon"]
}

test "either of two such dies can have its mark changed, but can't be given the other's name" {
  tab = open_tab("/")
  store_text(tab, two_kings())
  if each(false, true) {
    begin_merge(tab, "Front", "King’s nose", "King's nose")
    press(tab, ["Merge dies"])
  }

  open_die(tab, "Front", "King's nose")
  press(tab, ["Rename", "Wedge", "Save"])
  expect text_of(tab, "dialog, .marker[aria-pressed=true]:has([data-flaw=wedge])") == "King's nose"
  rename_die(tab, "Front", "King's nose", "King’s nose")
  expect text_of(tab, ".problem").ends_with("die called King’s nose.")
}

// Offered names.

fn offer(tab: BrowserTab) -> Text? { tab.attribute("Name", "placeholder") }

fn open_with_three_cracks() -> BrowserTab {
  tab = open_tab("/")
  for name in ["Crack at top", "Crack at top 2", "Crack at top 3"] {
    press(tab, ["Front: Ring nose", "Find or add a back die", "New die"])
    expect offer(tab) == name
    press(tab, ["Try this die", "Keep coin"])
    expect tab.is_visible("Back: {name}")
  }

  tab
}

test "dies with the same telltale are numbered, on each side separately" {
  tab = open_with_three_cracks()
  expect totals(tab) == "15 coins · 17 dies · 3 chains"
  add_die(tab, "front", "")
  expect text_of(tab, ".marker.fresh") == "Crack at top"
}

test "a merged die keeps its number, and a dismissed one doesn't" {
  tab = open_with_three_cracks()
  begin_merge(tab, "Back", "Crack at top 2", "Crack at top")
  press(tab, ["Merge dies", "Dismiss"])
  for _ in 0..2 {
    press(tab, ["Find or add a back die", "New die"])
    expect offer(tab) == "Crack at top 4"
    press(tab, ["Try this die", "Dismiss"])
  }
}

test "renaming a die frees its number, and a typed name is never numbered" {
  tab = open_with_three_cracks()
  rename_die(tab, "Back", "Crack at top 2", "Forked crack")
  press(tab, ["Dismiss", "Find or add a back die", "New die"])
  expect offer(tab) == "Crack at top 2"
  tab.type("Name", "crack at top")
  press(tab, ["Try this die"])
  expect tab.is_visible("You already have a back die called Crack at top.")
}

test "a die that's being renamed is offered its own name" {
  tab = open_with_three_cracks()
  open_die(tab, "Back", "Crack at top 2")
  press(tab, ["Rename"])
  tab.type("Name", "")
  expect offer(tab) == "Crack at top 2"
  press(tab, ["Ring"])
  expect offer(tab) == "Ring at top"
  press(tab, ["Crack", "Save"])
  expect text_of(tab, "dialog, .slot bdi") == "Crack at top 2"
}

fn sketch_and_reopen(tab: BrowserTab, typed: Str) {
  press(tab, ["Find or add a front die", "New die", "Pellet", "Left"])
  if not typed.is_empty() { tab.type("Name", typed) }
  press(tab, ["Try this die", "Edit Pellet at left"])
}

test "an offered name follows a sketch's mark, and a typed or a kept one doesn't" {
  tab = open_tab("/")
  for name in ["Ring at right", "Ring at right 2"] {
    sketch_and_reopen(tab, "")
    expect tab.value("Name") == "" and offer(tab) == "Pellet at left"
    press(tab, ["Ring", "Right", "Try this die", "Back: Low moon", "Keep coin"])
    expect tab.is_visible("Front: {name}") and not tab.is_visible("Front: Pellet at left")
  }

  sketch_and_reopen(tab, "Pellet at left")
  press(tab, ["Cross", "Top", "Try this die"])
  expect text_of(tab, ".marker.fresh:has([data-flaw=cross])") == "Pellet at left"

  open_die(tab, "Front", "Ring at right")
  press(tab, ["Rename", "Wedge", "Bottom", "Save"])
  expect text_of(tab, ".marker[aria-pressed=true]:has([data-flaw=wedge])") == "Ring at right"
}

type Number = Int where 1 <= it <= 4

// One of the sample's dies, apart from the first two, which has taken a name that could be offered.
type RivalId = Int where 3 <= it <= 14
data Rival { id: RivalId, number: Number, is_in_capitals: Bool, is_merged: Bool }

// A backup may have a name twice, which `rename` would refuse.
fn rename_in_backup(edit owned: Collection, id: DieId, name: Str) {
  owned.rename(id, Telltale { name: "Unnamed" })
  owned = json.decode<Collection>(json.encode(owned).replace("Unnamed", name))
}

test "a blank name is never refused, and gets the lowest free number" (
  rivals: List<Rival>,
  flaw: Flaw,
  spot: Spot,
  is_renaming: Bool,
) {
  set_time_limit(300s)
  usual = "{flaw.label} at {spot.label.lower_ascii()}"
  choices = [usual, "{usual} 2", "{usual} 3", "{usual} 4", "{usual} 5"]
  var owned = sample_collection()
  for rival in rivals {
    choice = choices[rival.number - 1]
    name = if rival.is_in_capitals { choice.upper_ascii() } else { choice }
    rename_in_backup(edit owned, DieId(rival.id), name)
    if rival.is_merged and owned.can_merge(DieId(rival.id), cracked_crown) {
      owned.merge(DieId(rival.id), cracked_crown)
    }
  }

  fronts = owned.dies.values().filter(die => die.side == :front)
  free = choices.filter(it => not fronts.any(die => die.telltale.name.equals_no_case_ascii(it)))

  tab = open_tab("/")
  store(tab, owned)
  if is_renaming {
    press(tab, ["Front: Cracked crown", "Edit Cracked crown", "Rename"])
    tab.type("Name", "")
  } else {
    press(tab, ["Find or add a front die", "New die"])
  }

  press(tab, [flaw.label, spot.label])
  expect offer(tab) == free[0]
  press(tab, [if is_renaming { "Save" } else { "Try this die" }])
  expect text_of(tab, "dialog, .slot bdi") == free[0]
}

// `spaces` and `hidden` show nothing, and `offered` types out what the empty field shows.
type Entry = untouched | cleared | spaces | hidden | offered | own
type Ending = tried | canceled | let_go | dismissed
data Visit { side: Side, entry: Entry, flaw: Flaw, spot: Spot, ending: Ending }

fn draw_visits(seed: Int) -> List<Visit> {
  var rng = random.new(seed)
  List.filled_by(30, _ => Visit {
    side: Side.all[rng.below(2)],
    entry: if rng.below(2) == 0 { :untouched } else { Entry.all[rng.below(Entry.all.size)] },
    flaw: Flaw.all[rng.below(Flaw.all.size)],
    spot: Spot.all[rng.below(Spot.all.size)],
    ending: if rng.below(2) == 0 { :tried } else { Ending.all[rng.below(Ending.all.size)] },
  })
}

test "after any visits to their forms, sketches have their typed names, or their latest marks'" {
  set_time_limit(120s)
  tab = open_tab("/")

  // Each sketch's name, and what was typed for it.
  var sketches = Map<Side, (Text, Text)>()
  for visit in draw_visits(each(0..seed_count)) {
    side = visit.side
    had = copy sketches.get(side)
    press(tab, [css(".slot:nth-child({Int(side) + 1})")])
    if had is none { press(tab, ["New die"]) }
    var typed: Text = had?.1 else ""
    expect tab.value("Name") == typed

    if visit.entry != :untouched {
      typed = match visit.entry {
        :offered => offer(tab) else panic("a name is always offered")
        :own => "Squint"
        else => ""
      }

      tab.type("Name", match visit.entry {
        :spaces => "  "
        :hidden => "\u{200b}"
        else => typed
      })
    }

    press(tab, [visit.flaw.label, visit.spot.label])
    press(tab, [if visit.ending == :canceled { "Cancel" } else { "Try this die" }])
    by_mark = "{visit.flaw.label} at {visit.spot.label.lower_ascii()}"
    match visit.ending {
      :tried => sketches[side] = (if typed.is_empty() { by_mark } else { typed }, typed)
      :canceled => {}
      :let_go => {
        press(tab, [css(".fresh.{side.name}")])
        _ = sketches.swap_remove(side)
      }
      :dismissed => {
        press(tab, ["Dismiss"])
        sketches.clear()
      }
    }

    for shown in Side.all {
      expect text_of(tab, ".fresh.{shown.name}") == (sketches.get(shown)?.0 else "")
    }
  }
}
