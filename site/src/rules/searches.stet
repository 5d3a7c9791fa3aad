// Finding a die by its mark and its name, or by those of any die that was merged into it.
import ./collection { Collection }
import ./dies { DieId, Flaw, Side, Sketch, Spot, Telltale, name_key, spelling }
import ./merges { family_of, holder }

// A part that's left out matches every die.
pub data Query { words: Text = "", flaw: Flaw? = none, spot: Spot? = none }

// A new die starts as what was searched for.
pub fn Query.sketch(self) -> Sketch {
  usual = Sketch { name: @words }
  Sketch { ..usual, flaw: @flaw else usual.flaw, spot: @spot else usual.spot }
}

// The better comes first.
pub type Closeness = exact | close_by

// `alias` is the merged die whose mark earned the place, if the die's own mark didn't.
pub data Match { id: DieId, closeness: Closeness, alias: DieId? = none }

// Pennies are struck off centre, so a flaw may seem to be one spot from where it is.
fn Query.closeness(self, telltale: Telltale) -> Closeness? {
  spec across = telltale.spot.column - (@spot else telltale.spot).column
  spec down = telltale.spot.row - (@spot else telltale.spot).row
  claim (result == :exact)
    == ((@flaw is none or @flaw == telltale.flaw) and (@spot is none or @spot == telltale.spot))
  claim (result == :close_by)
    == (@flaw == telltale.flaw and (across, down) is (0, -1 | 1) | (-1 | 1, 0))

  if @flaw is some(flaw) and flaw != telltale.flaw { return none }
  spot = @spot else return :exact
  distance = (spot.column - telltale.spot.column).abs() + (spot.row - telltale.spot.row).abs()
  if distance == 0 { return :exact }
  if distance == 1 and @flaw is not none { :close_by } else { none }
}

pub spec fn is_named(owned: Collection, kept: DieId, words: Str) -> Bool {
  any id, die in owned.dies {
    holder(owned, id) == kept and has_words(die.telltale.name, words)
  }
}

// Each die that matches is there, at least as well placed as any of its marks deserves.
pub spec fn leaves_none_out(found: [Match], owned: Collection, side: Side, query: Query) -> Bool {
  every id, die in owned.dies {
    if die.side == side
        and query.closeness(die.telltale) is some(closeness)
        and is_named(owned, holder(owned, id), query.words) {
      any it in found {
        it.id == holder(owned, id) and Int(it.closeness) <= Int(closeness)
      }
    }
  }
}

// The die is on the diagram, and one mark earns its place: its own, or else that of its alias.
pub spec fn Match.is_earned(self, owned: Collection, side: Side, query: Query) -> Bool {
  marked = @alias else @id
  owned.has_standing(@id, side)
    and is_named(owned, @id, query.words)
    and owned.dies.get(marked) is some(die)
    and holder(owned, marked) == @id
    and query.closeness(die.telltale) == @closeness
    and (@alias is none or query.closeness(owned.dies[@id].telltale) != @closeness)
}

// The exact matches come first, and each group goes by name.
pub fn search(owned: Collection, side: Side, query: Query) -> List<Match> {
  claim leaves_none_out(result, owned, side, query)
  claim every it in result { it.is_earned(owned, side, query) }
  claim result.all_distinct(it => it.id)

  var found = List<Match>()
  for id, _ in owned.dies {
    invariant every it in found { not _rest.has(it.id) and it.is_earned(owned, side, query) }
    invariant every done, _ in owned.dies {
      _rest.has(done)
        or not owned.has_standing(done, side)
        or (every closeness: Closeness {
          if deserves(owned, done, query, closeness) {
            any it in found { it.id == done and Int(it.closeness) <= Int(closeness) }
          }
        })
    }

    if owned.has_standing(id, side) and match_die(owned, side, id, query) is some(best) {
      found.push(best)
    }
  }

  found.sorted_by(it => (Int(it.closeness), spelling(owned.name(it.id))))
}

spec fn deserves(owned: Collection, kept: DieId, query: Query, closeness: Closeness) -> Bool {
  is_named(owned, kept, query.words)
    and (any id, die in owned.dies {
      holder(owned, id) == kept and query.closeness(die.telltale) == closeness
    })
}

// Of equally good marks, the first in the family counts.
fn match_die(owned: Collection, side: Side, kept: DieId, query: Query) -> Match? {
  proved require owned.has_standing(kept, side)
  claim if result is some(best) { best.id == kept and best.is_earned(owned, side, query) }
  claim every closeness: Closeness {
    if deserves(owned, kept, query, closeness) {
      result is some(best) and Int(best.closeness) <= Int(closeness)
    }
  }

  family = family_of(owned, kept)
  if not family.any(id => has_words(owned.name(id), query.words)) { return none }
  exact = family.first_where(id => query.closeness(owned.dies[id].telltale) == :exact)
  close_by = family.first_where(id => query.closeness(owned.dies[id].telltale) == :close_by)
  marked = try (exact else close_by)
  Match {
    id: kept,
    closeness: if exact is none { :close_by } else { :exact },
    alias: if marked == kept { none } else { marked },
  }
}

fn has_words(name: Str, typed: Str) -> Bool {
  key = name_key(name)
  name_key(typed).words().list().all(word => key.contains(word))
}
