// The name that a die gets when its field is left blank.
import json
import random
import test_tabs { BrowserTab, css, open_tab }
import ./helpers {
  add_die, begin_merge, open_die, press, rename_die, seed_count, store, text_of, totals,
}
import ./rules/builders { sample_id }
import ./rules/collection { Collection }
import ./rules/dies { DieId, Flaw, Side, Spot, Telltale }
import ./rules/sample { sample_collection }

with test_tabs

const cracked_crown = sample_id("Cracked crown")

fn offer(tab: BrowserTab) -> Text? { tab.attribute("Name", "placeholder") }

fn open_with_three_cracks() -> BrowserTab {
  tab = open_tab("/")
  for name in ["Crack at top", "Crack at top 2", "Crack at top 3"] {
    press(tab, ["Front: Ring nose", "Find or add a back die", "New die"])
    expect offer(tab) == name
    press(tab, ["Try this die", "Keep coin"])
    expect tab.is_visible("Back: {name}")
  }

  tab
}

test "dies with the same telltale are numbered, on each side separately" {
  tab = open_with_three_cracks()
  expect totals(tab) == "15 coins · 17 dies · 3 chains"
  add_die(tab, "front", "")
  expect text_of(tab, ".marker.fresh") == "Crack at top"
}

test "a merged die keeps its number, and a dismissed one doesn't" {
  tab = open_with_three_cracks()
  begin_merge(tab, "Back", "Crack at top 2", "Crack at top")
  press(tab, ["Merge dies", "Dismiss"])
  for _ in 0..2 {
    press(tab, ["Find or add a back die", "New die"])
    expect offer(tab) == "Crack at top 4"
    press(tab, ["Try this die", "Dismiss"])
  }
}

test "renaming a die frees its number, and a typed name is never numbered" {
  tab = open_with_three_cracks()
  rename_die(tab, "Back", "Crack at top 2", "Forked crack")
  press(tab, ["Dismiss", "Find or add a back die", "New die"])
  expect offer(tab) == "Crack at top 2"
  tab.type("Name", "crack at top")
  press(tab, ["Try this die"])
  expect tab.is_visible("You already have a back die called Crack at top.")
}

test "a die that's being renamed is offered its own name" {
  tab = open_with_three_cracks()
  open_die(tab, "Back", "Crack at top 2")
  press(tab, ["Rename"])
  tab.type("Name", "")
  expect offer(tab) == "Crack at top 2"
  press(tab, ["Ring"])
  expect offer(tab) == "Ring at top"
  press(tab, ["Crack", "Save"])
  expect text_of(tab, "dialog, .slot bdi") == "Crack at top 2"
}

fn sketch_and_reopen(tab: BrowserTab, typed: Str) {
  press(tab, ["Find or add a front die", "New die", "Pellet", "Left"])
  if not typed.is_empty() { tab.type("Name", typed) }
  press(tab, ["Try this die", "Edit Pellet at left"])
}

test "an offered name follows a sketch's mark, and a typed or a kept one doesn't" {
  tab = open_tab("/")
  for name in ["Ring at right", "Ring at right 2"] {
    sketch_and_reopen(tab, "")
    expect tab.value("Name") == "" and offer(tab) == "Pellet at left"
    press(tab, ["Ring", "Right", "Try this die", "Back: Low moon", "Keep coin"])
    expect tab.is_visible("Front: {name}") and not tab.is_visible("Front: Pellet at left")
  }

  sketch_and_reopen(tab, "Pellet at left")
  press(tab, ["Cross", "Top", "Try this die"])
  expect text_of(tab, ".marker.fresh:has([data-flaw=cross])") == "Pellet at left"

  open_die(tab, "Front", "Ring at right")
  press(tab, ["Rename", "Wedge", "Bottom", "Save"])
  expect text_of(tab, ".marker[aria-pressed=true]:has([data-flaw=wedge])") == "Ring at right"
}

type Number = Int where 1 <= it <= 4

// One of the sample's dies, apart from the first two, which has taken a name that could be offered.
type RivalId = Int where 3 <= it <= 14
data Rival { id: RivalId, number: Number, is_in_capitals: Bool, is_merged: Bool }

// A backup may have a name twice, which `rename` would refuse.
fn rename_in_backup(edit owned: Collection, id: DieId, name: Str) {
  owned.rename(id, Telltale { name: "Unnamed" })
  owned = json.decode<Collection>(json.encode(owned).replace("Unnamed", name))
}

test "a blank name is never refused, and gets the lowest free number" (
  rivals: List<Rival>,
  flaw: Flaw,
  spot: Spot,
  is_renaming: Bool,
) {
  set_time_limit(300s)
  usual = "{flaw.label} at {spot.label.lower_ascii()}"
  choices = [usual, "{usual} 2", "{usual} 3", "{usual} 4", "{usual} 5"]
  var owned = sample_collection()
  for rival in rivals {
    choice = choices[rival.number - 1]
    name = if rival.is_in_capitals { choice.upper_ascii() } else { choice }
    rename_in_backup(edit owned, DieId(rival.id), name)
    if rival.is_merged and owned.can_merge(DieId(rival.id), cracked_crown) {
      owned.merge(DieId(rival.id), cracked_crown)
    }
  }

  fronts = owned.dies.values().filter(die => die.side == :front)
  free = choices.filter(it => not fronts.any(die => die.telltale.name.equals_no_case_ascii(it)))

  tab = open_tab("/")
  store(tab, owned)
  if is_renaming {
    press(tab, ["Front: Cracked crown", "Edit Cracked crown", "Rename"])
    tab.type("Name", "")
  } else {
    press(tab, ["Find or add a front die", "New die"])
  }

  press(tab, [flaw.label, spot.label])
  expect offer(tab) == free[0]
  press(tab, [if is_renaming { "Save" } else { "Try this die" }])
  expect text_of(tab, "dialog, .slot bdi") == free[0]
}

// `spaces` and `hidden` show nothing, and `offered` types out what the empty field shows.
type Entry = untouched | cleared | spaces | hidden | offered | own
type Ending = tried | canceled | let_go | dismissed
data Visit { side: Side, entry: Entry, flaw: Flaw, spot: Spot, ending: Ending }

fn draw_visits(seed: Int) -> List<Visit> {
  var rng = random.new(seed)
  List.filled_by(30, _ => Visit {
    side: Side.all[rng.below(2)],
    entry: if rng.below(2) == 0 { :untouched } else { Entry.all[rng.below(Entry.all.size)] },
    flaw: Flaw.all[rng.below(Flaw.all.size)],
    spot: Spot.all[rng.below(Spot.all.size)],
    ending: if rng.below(2) == 0 { :tried } else { Ending.all[rng.below(Ending.all.size)] },
  })
}

test "after any visits to their forms, sketches have their typed names, or their latest marks'" {
  set_time_limit(120s)
  tab = open_tab("/")

  // Each sketch's name, and what was typed for it.
  var sketches = Map<Side, (Text, Text)>()
  for visit in draw_visits(each(0..seed_count)) {
    side = visit.side
    had = copy sketches.get(side)
    press(tab, [css(".slot:nth-child({Int(side) + 1})")])
    if had is none { press(tab, ["New die"]) }
    var typed: Text = had?.1 else ""
    expect tab.value("Name") == typed

    if visit.entry != :untouched {
      typed = match visit.entry {
        :offered => offer(tab) else panic("a name is always offered")
        :own => "Squint"
        else => ""
      }

      tab.type("Name", match visit.entry {
        :spaces => "  "
        :hidden => "\u{200b}"
        else => typed
      })
    }

    press(tab, [visit.flaw.label, visit.spot.label])
    press(tab, [if visit.ending == :canceled { "Cancel" } else { "Try this die" }])
    by_mark = "{visit.flaw.label} at {visit.spot.label.lower_ascii()}"
    match visit.ending {
      :tried => sketches[side] = (if typed.is_empty() { by_mark } else { typed }, typed)
      :canceled => {}
      :let_go => {
        press(tab, [css(".fresh.{side.name}")])
        _ = sketches.swap_remove(side)
      }
      :dismissed => {
        press(tab, ["Dismiss"])
        sketches.clear()
      }
    }

    for shown in Side.all {
      expect text_of(tab, ".fresh.{shown.name}") == (sketches.get(shown)?.0 else "")
    }
  }
}
