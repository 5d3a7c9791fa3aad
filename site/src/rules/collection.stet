// The collection, and every way in which it can change.
import json { Json }
import ./coins { Coin, Correction, Face, has_returned, is_same_coin }
import ./dies { Die, DieId, Pick, Side, Telltale, adds_no_namesakes, name_key }
import ./merges { fits, has_followed_merges, leads_to_standing, stands, still_lead_to_standing }
import ./names { namesake }
import ./outcomes

pub type Refusal =
  | no_such_die
  | no_such_coin
  | die_in_use
  | not_mergeable
  | name_taken
  | no_coin_number
  | no_die_number
  | changed_elsewhere

pub type Collection {
  pub readonly series: Text,
  pub readonly dies: Map<DieId, Die>,
  pub readonly coins: List<Coin>,
  pub readonly next_coin: Int,
  next_die: Int,
}
  // A coin always joins exactly one front to one back, and both are on the diagram.
  // allow(slow-guard): The inner loop is over one coin's merges, which are few.
  claim every coin in @coins {
    fits(@dies, coin.front, :front) and fits(@dies, coin.back, :back)
  }
  // A merged die leads to a standing one of its side, so merges never form a loop.
  // allow(slow-guard): The inner loop is over one die's merges, which are few.
  claim every id, die in @dies { leads_to_standing(@dies, id, die.side) }
  // A coin's history is that of its dies.
  // allow(slow-guard): The inner loop is over one coin's merges, which are few.
  claim every coin in @coins {
    has_followed_merges(@dies, coin.front) and has_followed_merges(@dies, coin.back)
  }
  // No number or id is ever given out twice.
  claim every at in 1..@coins.size { @coins[at - 1].number < @coins[at].number }
  claim every coin in @coins { coin.number < @next_coin }
  claim every id, _ in @dies { Int(id) < @next_die }
  // No change gives two dies of one side the same name.
  claim every pub method { adds_no_namesakes(old @dies, @dies) }
  // Nor does one rename the series, or free the number of a coin or a die that has been removed.
  claim every pub method {
    @series == old @series and @next_coin >= old @next_coin and @next_die >= old @next_die
  }

pub Collection is Json

pub fn Collection.new(series: Str) -> Collection {
  Collection { series, dies: Map(), coins: [], next_coin: 1, next_die: 1 }
}

// Only editing by hand can use up half of all numbers, and coins could then run out of them.
pub fn read_backup(text: Str) -> Collection? {
  found = try json.try_decode<Collection>(text)
  if max(found.next_coin, found.next_die) > Int.max_value() / 2 { none } else { found }
}

// Each counter stays above the numbers that it has given out, so it never gives out the largest.
pub spec fn Collection.has_numbers_for(self, coin_count: Int, die_count: Int) -> Bool {
  @next_coin + coin_count <= Int.max_value() and @next_die + die_count <= Int.max_value()
}

pub fn Collection.has_standing(self, id: DieId, side: Side) -> Bool { stands(@dies, id, side) }

// A fresh die's name was free when it was sketched, but another tab may have taken it since.
pub fn Collection.accepts(self, pick: Pick, side: Side) -> Bool {
  match pick {
    :known(id) => @has_standing(id, side)
    :fresh(telltale, _) => namesake(telltale.name, self, side) is none
  }
}

pub fn Collection.telltale(self, pick: Pick) -> Telltale {
  match pick {
    :known(id) => @dies[id].telltale
    :fresh(telltale, _) => telltale
  }
}

pub fn Collection.name(self, id: DieId) -> Str { @dies[id].telltale.name }

// Adds a coin, along with whichever of its dies are fresh.
pub fn Collection.keep(edit self, front: Pick, back: Pick) -> Coin {
  claim succeeds == outcomes.may_keep(old self, front, back)
  claim if fails { identical(self, old self) } else { @coins == old @coins + [result] }
  claim if succeeds and front is :known(id) { result.front.die == id }
  claim if succeeds and back is :known(id) { result.back.die == id }
  claim if succeeds {
    result.front.original() == result.front.die and result.back.original() == result.back.die
  }

  claim every id, die in old @dies { @dies.get(id) == die }

  // A die that's added never has the name of another on its side.
  claim every id, added in @dies {
    (old @dies).has(id)
      or (every _, die in old @dies {
        die.side != added.side or name_key(die.telltale.name) != name_key(added.telltale.name)
      })
  }

  if not @accepts(front, :front) { fail refusal_of(front) }
  if not @accepts(back, :back) { fail refusal_of(back) }
  if @next_coin == Int.max_value() { fail Refusal.no_coin_number }
  fresh_count = [front, back].count(pick => pick is :fresh(_, _))
  if @next_die > Int.max_value() - fresh_count { fail Refusal.no_die_number }

  front_die = @admit(front, :front)
  back_die = @admit(back, :back)
  coin = Coin { number: @next_coin, front: Face { die: front_die }, back: Face { die: back_die } }
  @coins.push(coin)
  @next_coin += 1
  coin
}

table refusal_of(pick: Pick) -> Refusal {
  :known(_)    => :no_such_die
  :fresh(_, _) => :name_taken
}

fn Collection.admit(edit self, pick: Pick, side: Side) -> DieId {
  match pick {
    :known(id) => id
    :fresh(telltale, _) => {
      id = DieId(@next_die)
      @dies[id] = Die { side, telltale }
      proof still_lead_to_standing(old @dies, @dies)
      @next_die += 1
      id
    }
  }
}

pub fn Collection.rename(edit self, id: DieId, telltale: Telltale) {
  claim succeeds == outcomes.may_rename(old self, id, telltale)
  claim if fails { identical(self, old self) }
  claim if succeeds { outcomes.renames(old self, self, id, telltale) }

  die = @dies.get(id) else fail Refusal.no_such_die
  if namesake(telltale.name, self, die.side, renamed: id) is not none { fail Refusal.name_taken }
  @dies[id] = Die { ..die, telltale }
  proof still_lead_to_standing(old @dies, @dies)
}

pub fn Collection.can_merge(self, gone: DieId, kept: DieId) -> Bool {
  claim result
    == (gone != kept
      and (any side: Side { @has_standing(gone, side) and @has_standing(kept, side) }))

  side = @dies.get(gone)?.side else return false
  gone != kept and @has_standing(gone, side) and @has_standing(kept, side)
}

// Moves every coin of `gone` to `kept`, and takes `gone` off the diagram.
pub fn Collection.merge(edit self, gone: DieId, kept: DieId) {
  claim succeeds == old @can_merge(gone, kept)
  claim if fails { identical(self, old self) }

  // Merging never loses a coin.
  claim @coins.size == old @coins.size
  claim every at, coin in old @coins { is_same_coin(@coins[at], coin) }

  // The coins of `gone` move, and no others do.
  claim if succeeds {
    every at, coin in old @coins {
      @coins[at].front.die == (if coin.front.die == gone { kept } else { coin.front.die })
        and @coins[at].back.die == (if coin.back.die == gone { kept } else { coin.back.die })
    }
  }

  if not @can_merge(gone, kept) { fail Refusal.not_mergeable }
  @dies[gone] = Die { ..@dies[gone], merged_into: kept }
  proof still_lead_to_standing(old @dies, @dies)
  @coins = @coins.map(coin => coin.merged(gone, kept))
}

// Undoes a merge, however long ago it was. Coins that were kept since then stay where they are.
pub fn Collection.unmerge(edit self, restored: DieId) {
  claim succeeds == (old @dies.get(restored) is some(was) and was.merged_into is not none)
  claim if fails { identical(self, old self) }
  claim @coins.size == old @coins.size
  claim every at, coin in old @coins { is_same_coin(@coins[at], coin) }

  // Each coin that began on this die returns to it.
  claim if succeeds {
    every coin in @coins {
      (coin.front.original() != restored or coin.front.die == restored)
        and (coin.back.original() != restored or coin.back.die == restored)
    }
  }

  // So does each that an earlier merge had brought to it, and the coin's other side stays put.
  claim if succeeds {
    every at, coin in old @coins {
      has_returned(coin.front, @coins[at].front, restored)
        and has_returned(coin.back, @coins[at].back, restored)
    }
  }

  claim every at, coin in old @coins { coin.was_from(restored) or @coins[at] == coin }

  die = copy (@dies.get(restored) else fail Refusal.no_such_die)
  if die.merged_into is none { fail Refusal.no_such_die }
  @dies[restored] = Die { ..die, merged_into: none }
  proof still_lead_to_standing(old @dies, @dies)
  @coins = @coins.map(coin => coin.unmerged(restored))
}

// Any merge can be undone, and that leaves the collection just as it was.
pub fn unmerge_undoes_merge(before: Collection, gone: DieId, kept: DieId) -> Bool {
  require before.can_merge(gone, kept)
  claim succeeds and result

  var after = copy before
  after.merge(gone, kept)
  after.unmerge(gone)
  after == before
}

// However merges have been made and undone, no coin is left away from an original die that stands.
pub proof fn no_coin_is_stranded(owned: Collection) {
  claim every coin in owned.coins {
    owned.has_standing(coin.front.original(), :front) == (coin.front.die == coin.front.original())
      and owned.has_standing(coin.back.original(), :back) == (coin.back.die == coin.back.original())
  }
}

pub fn Collection.correct(edit self, number: Int, correction: Correction) -> ignorable Coin {
  claim succeeds == outcomes.may_correct(old self, number, correction)
  claim if fails { identical(self, old self) }
  claim if succeeds { outcomes.corrects(old self, self, number, correction) }

  at = @coins.find_where(coin => coin.number == number) else fail Refusal.no_such_coin
  if correction.front is some(id) and not @has_standing(id, :front) { fail Refusal.no_such_die }
  if correction.back is some(id) and not @has_standing(id, :back) { fail Refusal.no_such_die }
  @coins[at] = @coins[at].corrected(correction)
  @coins[at]
}

pub fn Collection.remove_coin(edit self, number: Int) {
  claim succeeds == outcomes.has_coin(old self, number)
  claim if fails { identical(self, old self) }
  claim if succeeds { outcomes.removes_coin(old self, self, number) }

  at = @coins.find_where(coin => coin.number == number) else fail Refusal.no_such_coin
  _ = @coins.remove(at)
}

pub fn Collection.is_in_use(self, id: DieId) -> Bool {
  @coins.any(coin => coin.is_from(id) or coin.was_from(id))
    or @dies.any((_, die) => die.merged_into == id)
}

pub fn Collection.remove_die(edit self, id: DieId) -> ignorable Die {
  claim succeeds == outcomes.may_remove_die(old self, id)
  claim if fails { identical(self, old self) }
  claim if succeeds {
    outcomes.removes_die(old self, self, id) and (old @dies).get(id) == result
  }

  if @is_in_use(id) { fail Refusal.die_in_use }
  removed = @dies.swap_remove(id) else fail Refusal.no_such_die
  proof still_lead_to_standing(old @dies, @dies)
  removed
}
