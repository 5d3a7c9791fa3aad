import ./dies { Telltale }
import ./sample { sample_collection }
import ./searches { Query, search }

fn fronts_named(owned: Collection, words: Str) -> List<DieId> {
  search(owned, :front, Query { words }).map(found => found.id)
}

test "a name is tidied, and only has to differ from those on its own side" {
  owned = sample_collection()
  expect read_name("  Cracked   crown ", owned, :back) == "Cracked crown"
  expect read_name("CRACKED crown", owned, :front) fails BadName { .. }
  expect read_name("CRACKED crown", owned, :front, renamed: DieId(1)) == "CRACKED crown"
  expect read_name("é".repeat(28), owned, :front).char_count() == 28
  expect read_name("é".repeat(29), owned, :front) fails BadName { .. }
}

test "a merged die's name finds the die that it went into, and stays taken" {
  var owned = sample_collection()
  [chipped, cracked] = fronts_named(owned, "CROWN") else panic("there are two crowns")
  [curl] = fronts_named(owned, "curl long") else panic("there's one curl")
  owned.merge(chipped, cracked)
  owned.merge(cracked, curl)
  expect fronts_named(owned, "chipped") == [curl]
  expect read_name("Chipped crown", owned, :front) fails BadName { .. }
}

test "the thousandth die with the longest telltale still gets a name that fits" {
  var owned = sample_collection()
  for number in 1..=999 {
    name = Name.of("Crescent at bottom right{if number == 1 { "" } else { " {number}" }}")
    _ = owned.keep(:known(DieId(1)), :fresh(Telltale { name: name else panic("it just fits") }))
  }

  offered = suggest_name(:crescent, :bottom_right, owned, :back)
  expect read_name(offered, owned, :back) == "Crescent at bottom righ 1000"
}

table Invisible    | text: Str {
  soft_hyphen      | "\u{ad}"
  zero_width_space | "\u{200b}"
  joiner           | "\u{200d}"
  direction_mark   | "\u{200e}"
  word_joiner      | "\u{2060}"
  isolate_end      | "\u{2069}"
  emoji_selector   | "\u{fe0f}"
  byte_order_mark  | "\u{feff}"
}

// Each has its place in the name, which has room for this many.
type Hidden = List<(Invisible, Size)> where it.size <= 12

test "a name that reads the same is taken, and finds its die" (hidden: Hidden) {
  space = each(" ", "\u{a0}", "\u{202f}", "\u{3000}", " \u{a0}")
  var parts: List<Text> = [space, "Lo", "ng", space, "c", "url", space]
  for (invisible, at) in hidden { parts.insert(at % (parts.size + 1), invisible.text) }

  (owned, typed) = (sample_collection(), parts.join(""))
  expect read_name(typed, owned, :front) fails BadName {
    reason: "You already have a front die called Long curl.",
  }

  expect not owned.accepts(:fresh(Telltale { name: read_name(typed, owned, :back) }), :front)
  expect fronts_named(owned, typed) == [DieId(3)]
}

// Some scripts and emoji need their joiners, so a name keeps them.
expect read_name("🐦\u{200d}⬛", sample_collection(), :front) == "🐦\u{200d}⬛"
