// Which names a die can be given, and the one that it's offered.
import unicode
import ./collection { Collection }
import ./dies { Die, DieId, Flaw, Name, Side, Spot, max_name_length, name_key }

pub data BadName { reason: Text }

// The names that the other dies of a side have, by their keys, each with the first die that has it.
// Merged dies keep theirs, since they may come back.
fn taken_names(owned: Collection, side: Side, renamed: DieId?) -> Map<Text, Die> {
  claim every key: Text {
    result.has(key) == (any id, die in owned.dies {
      die.side == side and renamed != id and name_key(die.telltale.name) == key
    })
  }

  var taken = Map<Text, Die>()
  for id, die in owned.dies {
    if die.side == side and renamed != id {
      _ = taken.get_or_insert(name_key(die.telltale.name), die)
    }
  }

  taken
}

// The die that stops a new die, or `renamed`, from being given this name. If there's none, the name
// is free.
pub fn namesake(name: Str, owned: Collection, side: Side, renamed: DieId? = none) -> Die? {
  // A die can always keep its name, even in a collection that was saved with that name twice.
  if renamed is some(id) and owned.dies.get(id)?.telltale.name == name { return none }
  taken_names(owned, side, renamed).get(name_key(name))
}

// A name for someone who has no hand free to type one.
pub fn suggest_name(
  flaw: Flaw,
  spot: Spot,
  owned: Collection,
  side: Side,
  renamed: DieId? = none,
) -> Text {
  claim every id, die in owned.dies {
    die.side != side or renamed == id or name_key(die.telltale.name) != name_key(result)
  }

  taken = taken_names(owned, side, renamed)
  usual = "{flaw.label} at {spot.label.lower_ascii()}"
  var name = copy usual, number = 1
  while taken.has(name_key(name)) {
    number += 1

    // From 1000 on, the longest words leave no room for the number, so they give way.
    ending = " {number}"
    name = usual.first_bytes(max_name_length - ending.size) + ending
  }

  name
}

pub fn read_name(typed: Str, owned: Collection, side: Side, renamed: DieId? = none) -> Name {
  claim if succeeds {
    (renamed is some(id) and owned.dies.get(id)?.telltale.name == result)
      or (every id, die in owned.dies { renamed == id or not die.is_called(result, side) })
  }

  name = Name.of(unicode.trim(typed).words().list().join(" "))
    else fail BadName { reason: "Use 1 to {max_name_length} letters, so that it fits the diagram." }
  if namesake(name, owned, side, renamed) is some(die) {
    kind = if die.merged_into is none { side.name } else { "merged" }
    fail BadName { reason: "You already have a {kind} die called {die.telltale.name}." }
  }

  name
}
