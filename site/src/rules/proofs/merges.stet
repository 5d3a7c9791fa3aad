part of merges

// Such a change adds at most one merge to the end of a walk. A new die's walk has two dies at most.
proof fn walk_still_ends(before: Map<DieId, Die>, after: Map<DieId, Die>, id: DieId, limit: Int) {
  require adds_no_loop(before, after) and after.has(id) and limit >= 0
  require if before.get(id) is some(was) { reaches_standing(before, id, was.side, limit) }
  claim reaches_standing(after, id, after[id].side, limit + 2)
  decreases limit

  if after[id].merged_into is some(next) and after[next].merged_into is not none {
    walk_still_ends(before, after, next, limit - 1)
  }
}

// A walk that ends at all visits no more dies than there are.
proof fn die_count_will_do(all_dies: Map<DieId, Die>, id: DieId, side: Side, limit: Int) {
  require reaches_standing(all_dies, id, side, limit)
  claim reaches_standing(all_dies, id, side, all_dies.size)

  if reaches_standing(all_dies, id, side, limit - 1) {
    die_count_will_do(all_dies, id, side, limit - 1)
  } else {
    visits_no_die_twice(all_dies, id, side, limit, [])
    higher_limit_will_do(all_dies, id, side, limit, all_dies.size)
  }
}

proof fn higher_limit_will_do(
  all_dies: Map<DieId, Die>,
  id: DieId,
  side: Side,
  low: Int,
  high: Int,
) {
  require low <= high
  claim if reaches_standing(all_dies, id, side, low) { reaches_standing(all_dies, id, side, high) }

  if low > 0 and all_dies.get(id) is some(die) and die.merged_into is some(next) {
    higher_limit_will_do(all_dies, next, side, low - 1, high - 1)
  }
}

// Each die of a walk is nearer its end than those that have been visited, so it's none of them.
proof fn visits_no_die_twice(
  all_dies: Map<DieId, Die>,
  id: DieId,
  side: Side,
  left: Int,
  visited: [DieId],
) {
  require reaches_standing(all_dies, id, side, left)
  require not reaches_standing(all_dies, id, side, left - 1)
  require visited.all_distinct(it => it)
  require every other in visited {
    all_dies.has(other) and not reaches_standing(all_dies, other, side, left)
  }

  claim visited.size + left <= all_dies.size
  decreases left

  if all_dies[id].merged_into is some(next) {
    prove every other in visited { not reaches_standing(all_dies, other, side, left - 1) } by {
      higher_limit_will_do(all_dies, other, side, left - 1, left)
    }

    visits_no_die_twice(all_dies, next, side, left - 1, visited + [id])
  } else {
    pigeonhole(visited + [id], it => it, all_dies.keys())
  }
}

// A die is among those merged into `kept` just if the next die of its walk is, or is `kept`.
proof fn merges_end_there(owned: Collection, kept: DieId, merged: [DieId], id: DieId, limit: Int) {
  require owned.dies.get(kept) is some(die) and die.merged_into is none
  require every other: DieId {
    merged.has(other)
      == (owned.dies.get(other)?.merged_into is some(next) and (next == kept or merged.has(next)))
  }

  require owned.dies.has(id) and reaches_standing(owned.dies, id, owned.dies[id].side, limit)
  claim (id == kept or merged.has(id)) == (end_of_merges(owned.dies, id, limit) == kept)
  decreases limit

  if owned.dies[id].merged_into is some(next) {
    merges_end_there(owned, kept, merged, next, limit - 1)
  }
}
