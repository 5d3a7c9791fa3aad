import ./builders { id_of }
import ./sample { sample_collection }

fn merge(edit owned: Collection, gone: Str, kept: Str) {
  owned.merge(id_of(owned, gone), id_of(owned, kept))
}

fn fronts(owned: Collection, query: Query) -> List<Text> {
  search(owned, :front, query).map(found => {
    alias = if found.alias is some(id) { " as {owned.name(id)}" } else { "" }
    "{found.closeness.name}: {owned.name(found.id)}{alias}"
  })
}

table neighbors(spot: Spot) -> List<Spot> {
  :top_left     => [:top, :left]
  :top          => [:top_left, :top_right, :middle]
  :top_right    => [:top, :right]
  :left         => [:top_left, :middle, :bottom_left]
  :middle       => [:top, :left, :right, :bottom]
  :right        => [:top_right, :middle, :bottom_right]
  :bottom_left  => [:left, :bottom]
  :bottom       => [:middle, :bottom_left, :bottom_right]
  :bottom_right => [:right, :bottom]
}

fn rings_close_to(query: Query) -> List<Spot> {
  Spot.all.filter(spot => query.closeness(Telltale { name: "Die", flaw: :ring, spot }) == :close_by)
}

test "only the same flaw, one spot up, down, left or right, is close by" (spot: Spot) {
  expect rings_close_to(Query { flaw: :ring, spot }) == neighbors(spot)
  expect rings_close_to(Query { flaw: :wedge, spot }) == []
  expect rings_close_to(Query { spot }) == []
}

test "a die is listed at its best match, and names a merged die only if it owes it that" {
  var owned = sample_collection()
  merge(edit owned, "Split chin", "Cracked crown")
  expect fronts(owned, Query { flaw: :crack }) == ["exact: Cracked crown"]
  expect fronts(owned, Query { flaw: :crack, spot: :middle }) == ["close_by: Cracked crown"]
  expect fronts(owned, Query { flaw: :crack, spot: :bottom_left })
    == ["close_by: Cracked crown as Split chin"]

  owned.rename(id_of(owned, "Split chin"), Telltale { name: "Split chin", spot: :middle })
  expect fronts(owned, Query { flaw: :crack, spot: :middle })
    == ["exact: Cracked crown as Split chin"]
}

test "of several merged dies with as good a mark, the first by name is given" {
  var owned = sample_collection()
  merge(edit owned, "Cracked crown", "Split chin")
  merge(edit owned, "Split chin", "Long curl")
  expect fronts(owned, Query { flaw: :crack }) == ["exact: Long curl as Cracked crown"]
  expect fronts(owned, Query { flaw: :crack, spot: :bottom }) == ["exact: Long curl as Split chin"]

  owned.rename(id_of(owned, "Split chin"), Telltale { name: "broken chin" })
  expect fronts(owned, Query { flaw: :crack }) == ["exact: Long curl as broken chin"]
}

test "a flaw and a spot come from one mark, but the words from any of the die's names" {
  var owned = sample_collection()
  merge(edit owned, "Pearl earring", "Long curl")
  expect fronts(owned, Query { flaw: :pellet, spot: :left }) == []
  expect fronts(owned, Query { words: "curl", flaw: :pellet })
    == ["exact: Long curl as Pearl earring"]
  expect fronts(owned, Query { words: "pearl", spot: :left }) == ["exact: Long curl"]
  expect fronts(owned, Query { words: "pearl curl" }) == []
}

test "an accent still counts in the order of a list" {
  var owned = sample_collection()
  owned.rename(id_of(owned, "Cracked crown"), Telltale { name: "Écu mark" })
  expect fronts(owned, Query { flaw: :crack }) == ["exact: Split chin", "exact: Écu mark"]
}

test "the exact matches come before those close by, whatever their names" {
  var owned = sample_collection()
  owned.rename(id_of(owned, "Ring nose"), Telltale { name: "Scarred nose", spot: :middle })
  expect fronts(owned, Query { flaw: :crack, spot: :middle })
    == ["exact: Scarred nose", "close_by: Cracked crown", "close_by: Split chin"]
}
