// Naming a die, and finding one by its name.
import unicode
import ./collection { Collection }
import ./dies { DieId, Flaw, Name, Side, Spot, max_name_length }

pub data BadName { reason: Text }

// A name for someone who has no hand free to type one.
pub fn suggest_name(flaw: Flaw, spot: Spot) -> Text { "{flaw.label} at {spot.label.lower_ascii()}" }

// Merged dies keep their names, since they may come back. `renamed` may keep its own.
pub fn read_name(typed: Str, owned: Collection, side: Side, renamed: DieId? = none) -> Name {
  name = Name.of(unicode.trim(typed).words().list().join(" "))
    else fail BadName { reason: "Use 1 to {max_name_length} letters, so that it fits the diagram." }
  for id, die in owned.dies {
    if die.side != side or renamed == id { continue }
    if unicode.name_key(die.telltale.name) == unicode.name_key(name) {
      kind = if die.merged_into is none { side.name } else { "merged" }
      fail BadName { reason: "You already have a {kind} die called {die.telltale.name}." }
    }
  }

  name
}

// The dies that were merged into a standing one, and then those that had been merged into them.
pub fn merged_dies(owned: Collection, kept: DieId) -> List<DieId> {
  var direct = List<DieId>()
  for id, die in owned.dies {
    if die.merged_into == kept { direct.push(id) }
  }

  direct + direct.flat_map(id => merged_dies(owned, id))
}

// A die is also found by the name of any that was merged into it.
pub fn search(owned: Collection, side: Side, query: Str) -> List<DieId> {
  wanted = unicode.name_key(query)
  standing = owned.dies.keys().filter(id => owned.has_standing(id, side))
  found = standing.filter(id => {
    all_names = ([id] + merged_dies(owned, id)).map(it => unicode.name_key(owned.name(it)))
    all_names.any(name => wanted.words().list().all(word => name.contains(word)))
  })

  found.sorted_by(id => unicode.name_key(owned.name(id)))
}
