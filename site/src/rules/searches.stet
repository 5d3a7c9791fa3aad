// Finding a die by its mark and its name, or by those of any die that was merged into it.
import ./collection { Collection }
import ./dies { DieId, Flaw, Side, Sketch, Spot, Telltale, name_key }
import ./names { merged_dies }

// A part that's left out matches every die.
pub data Query { words: Text = "", flaw: Flaw? = none, spot: Spot? = none }

// A new die starts as what was searched for.
pub fn Query.sketch(self) -> Sketch {
  usual = Sketch { name: @words }
  Sketch { ..usual, flaw: @flaw else usual.flaw, spot: @spot else usual.spot }
}

// The better comes first.
pub type Closeness = exact | close_by

// `alias` is the merged die whose mark earned the place, if the die's own mark didn't.
pub data Match { id: DieId, closeness: Closeness, alias: DieId? = none }

// Pennies are struck off centre, so a flaw may seem to be one spot from where it is.
fn Query.closeness(self, telltale: Telltale) -> Closeness? {
  if @flaw is some(flaw) and flaw != telltale.flaw { return none }
  spot = @spot else return :exact
  distance = (spot.column - telltale.spot.column).abs() + (spot.row - telltale.spot.row).abs()
  if distance == 0 { return :exact }
  if distance == 1 and @flaw is not none { :close_by } else { none }
}

// The exact matches come first, and each group goes by name.
pub fn search(owned: Collection, side: Side, query: Query) -> List<Match> {
  wanted = name_key(query.words)
  var found = List<Match>()
  for id, _ in owned.dies {
    if not owned.has_standing(id, side) { continue }
    family = [id] + merged_dies(owned, id).sorted_by(it => name_key(owned.name(it)))
    best = best_match(owned, family, query) else continue
    if family.any(it => has_words(owned.name(it), wanted)) { found.push(best) }
  }

  found.sorted_by(it => (Int(it.closeness), name_key(owned.name(it.id))))
}

// `family` has a die and then those merged into it. Of equally good marks, the first counts.
fn best_match(owned: Collection, family: [DieId], query: Query) -> Match? {
  for closeness in Closeness.all {
    for at, id in family {
      if query.closeness(owned.dies[id].telltale) == closeness {
        return Match { id: family[0], closeness, alias: if at == 0 { none } else { id } }
      }
    }
  }

  none
}

fn has_words(name: Str, wanted: Str) -> Bool {
  key = name_key(name)
  wanted.words().list().all(word => key.contains(word))
}
