// Naming a die, and listing the others that it has been known as.
import unicode
import ./collection { Collection }
import ./dies { Die, DieId, Flaw, Name, Side, Spot, max_name_length, name_key }

pub data BadName { reason: Text }

// The dies whose names are taken. Merged dies keep theirs, since they may come back. `renamed` may
// keep its own.
fn rivals(owned: Collection, side: Side, renamed: DieId?) -> List<Die> {
  claim every id, die in owned.dies { die.side != side or renamed == id or result.has(die) }

  var found = List<Die>()
  for id, die in owned.dies {
    if die.side == side and renamed != id { found.push(die) }
  }

  found
}

// A name for someone who has no hand free to type one.
pub fn suggest_name(
  flaw: Flaw,
  spot: Spot,
  owned: Collection,
  side: Side,
  renamed: DieId? = none,
) -> Text {
  claim every id, die in owned.dies {
    die.side != side or renamed == id or name_key(die.telltale.name) != name_key(result)
  }

  taken = Set.of(rivals(owned, side, renamed).map(die => name_key(die.telltale.name)))
  usual = "{flaw.label} at {spot.label.lower_ascii()}"
  var name = copy usual, number = 1
  while taken.has(name_key(name)) {
    number += 1

    // From 1000 on, the longest words leave no room for the number, so they give way.
    ending = " {number}"
    name = usual.first_bytes(max_name_length - ending.size) + ending
  }

  name
}

pub fn read_name(typed: Str, owned: Collection, side: Side, renamed: DieId? = none) -> Name {
  claim if succeeds and not is_own_name(result, owned, renamed) {
    every id, die in owned.dies { renamed == id or not die.is_called(result, side) }
  }

  name = Name.of(unicode.trim(typed).words().list().join(" "))
    else fail BadName { reason: "Use 1 to {max_name_length} letters, so that it fits the diagram." }
  if is_own_name(name, owned, renamed) { return name }
  wanted = name_key(name)
  for die in rivals(owned, side, renamed) {
    if name_key(die.telltale.name) == wanted {
      kind = if die.merged_into is none { side.name } else { "merged" }
      fail BadName { reason: "You already have a {kind} die called {die.telltale.name}." }
    }
  }

  name
}

// A die can always keep its name, even in a collection that was saved with that name twice.
fn is_own_name(name: Str, owned: Collection, renamed: DieId?) -> Bool {
  renamed is some(id) and owned.dies.get(id) is some(die) and die.telltale.name == name
}

// The dies that were merged into a standing one, and then those that had been merged into them.
pub fn merged_dies(owned: Collection, kept: DieId) -> List<DieId> {
  claim every id: DieId {
    result.has(id)
      == (owned.dies.get(id)?.merged_into is some(next) and (next == kept or result.has(next)))
  }

  var direct = List<DieId>()
  for id, die in owned.dies {
    invariant every other: DieId {
      direct.has(other) == (not _rest.has(other) and owned.dies.get(other)?.merged_into == kept)
    }

    if die.merged_into == kept { direct.push(id) }
  }

  var indirect = List<DieId>()
  for at, id in direct {
    invariant every other: DieId {
      indirect.has(other)
        == (owned.dies.get(other)?.merged_into is some(next)
          and (direct[..at].has(next) or indirect.has(next)))
    }

    indirect += merged_dies(owned, id)
  }

  direct + indirect
}
