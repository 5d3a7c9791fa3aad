import json
import ./builders { fresh, sample_id }
import ./dies { Telltale }
import ./sample { sample_collection }
import ./searches { Query, search }

const cracked_crown = sample_id("Cracked crown")
const long_curl = sample_id("Long curl")

fn fronts_named(owned: Collection, words: Str) -> List<DieId> {
  search(owned, :front, Query { words }).map(found => found.id)
}

test "a name is tidied, and only has to differ from those on its own side" {
  owned = sample_collection()
  expect read_name("  Cracked   crown ", owned, :back) == "Cracked crown"
  expect read_name("CRACKED crown", owned, :front) fails BadName { .. }
  expect read_name("CRACKED crown", owned, :front, renamed: cracked_crown) == "CRACKED crown"
  expect read_name("é".repeat(28), owned, :front).char_count() == 28
  expect read_name("é".repeat(29), owned, :front) fails BadName { .. }
}

test "a merged die's name finds the die that it went into, and stays taken" {
  var owned = sample_collection()
  [chipped, cracked] = fronts_named(owned, "CROWN") else panic("there are two crowns")
  [curl] = fronts_named(owned, "curl long") else panic("there's one curl")
  owned.merge(chipped, cracked)
  owned.merge(cracked, curl)
  expect fronts_named(owned, "chipped") == [curl]
  expect read_name("Chipped crown", owned, :front) fails BadName { .. }
}

test "the thousandth die with the longest telltale still gets a name that fits" {
  var owned = sample_collection()
  for number in 1..=999 {
    name = "Crescent at bottom right{if number == 1 { "" } else { " {number}" }}"
    _ = owned.keep(:known(cracked_crown), fresh(name))
  }

  offered = suggest_name(:crescent, :bottom_right, owned, :back)
  expect read_name(offered, owned, :back) == "Crescent at bottom righ 1000"
}

test "a die can keep a name that was saved twice, but isn't offered it" {
  text = json.encode(sample_collection()).replace("Cracked crown", "Crack at top")
  owned = json.decode<Collection>(text.replace("Long curl", "Crack at top"))
  expect read_name("Crack at top", owned, :front, renamed: long_curl) == "Crack at top"
  expect suggest_name(:crack, :top, owned, :front, renamed: long_curl) == "Crack at top 2"
}

test "a refusal names the older of two dies that were saved with one name" {
  owned =
    json.decode<Collection>(json.encode(sample_collection()).replace("Ring nose", "LONG CURL"))
  expect read_name("long curl", owned, :front) fails BadName {
    reason: "You already have a front die called Long curl.",
  }
}

table Invisible    | text: Str {
  soft_hyphen      | "\u{ad}"
  zero_width_space | "\u{200b}"
  joiner           | "\u{200d}"
  direction_mark   | "\u{200e}"
  word_joiner      | "\u{2060}"
  isolate_end      | "\u{2069}"
  emoji_selector   | "\u{fe0f}"
  byte_order_mark  | "\u{feff}"
}

// Each has its place in the name, which has room for this many.
type Hidden = List<(Invisible, Size)> where it.size <= 12

test "a name that reads the same is taken, and finds its die" (hidden: Hidden) {
  space = each(" ", "\u{a0}", "\u{202f}", "\u{3000}", " \u{a0}")
  var parts: List<Text> = [space, "Lo", "ng", space, "c", "url", space]
  for (invisible, at) in hidden { parts.insert(at % (parts.size + 1), invisible.text) }

  (owned, typed) = (sample_collection(), parts.join(""))
  expect read_name(typed, owned, :front) fails BadName {
    reason: "You already have a front die called Long curl.",
  }

  expect not owned.accepts(fresh(read_name(typed, owned, :back)), :front)
  expect fronts_named(owned, typed) == [long_curl]
}

// Some scripts and emoji need their joiners, so a name keeps them.
expect read_name("🐦\u{200d}⬛", sample_collection(), :front) == "🐦\u{200d}⬛"

// The ways to write each sign, one to a word. No two of these signs are the same.
table Sign   | forms: Str {
  apostrophe | "' ‘ ’ ʼ"
  a          | "a A à Á â ä Å ą a\u{300} A\u{30a}"
  e          | "e E é È ë ě ệ e\u{301} e\u{302}\u{323}"
  i          | "i I í ï İ"
  n          | "n Ñ ń n\u{303} n\u{308}"
  o          | "o Ö ô ő"
  ash        | "æ Æ ǣ"
  slashed_o  | "ø Ø ǿ"
  alpha      | "α Α ά Ἀ ᾶ"
  cyrillic_a | "а А а\u{301}"
  cyrillic_i | "и И"
  short_i    | "й Й и\u{306}"
  ka         | "か"
  ga         | "が か\u{3099}"
  hindi_ke   | "के"
  hindi_ku   | "कु"
}

fn Sign.written(self, choice: u8) -> Str {
  forms = @forms.words().list()
  forms[Int(choice) % forms.size]
}

// Each sign of a name has a form for when it's kept, and one for when it's typed again.
type Rewritten = List<(Sign, u8, u8)> where 1 <= it.size <= 8

fn with_front(name: Str) -> (Collection, DieId) {
  var owned = sample_collection()
  coin = owned.keep(fresh(read_name(name, owned, :front)), :known(owned.coins[0].back.die))
  (owned, coin.front.die)
}

test "however a name is written again, it finds its die, and no other die can have it" (
  signs: Rewritten,
  is_merged: Bool,
) {
  kept = signs.map(((sign, form, _)) => "{sign.written(form)}").join("")
  typed = signs.map(((sign, _, form)) => "{sign.written(form)}").join("")
  (made, id) = with_front(kept)
  var owned = made
  expect owned.name(id) == kept
  if is_merged { owned.merge(id, cracked_crown) }

  expect fronts_named(owned, typed).has(if is_merged { cracked_crown } else { id })
  expect read_name(typed, owned, :front) fails BadName { .. }
  expect read_name(typed, owned, :front, renamed: long_curl) fails BadName { .. }
  name = read_name(typed, owned, :back)
  expect not owned.accepts(fresh(name), :front)
  expect owned.rename(long_curl, Telltale { name }) fails :name_taken
}

test "another letter makes another name" (first: Sign, form: u8) {
  (owned, id) = with_front("1{first.written(form)}1")
  others = Sign.all.filter(sign => sign != first).map(sign => "1{sign.written(form)}1")
  for typed in others + ["11", "1ae1"] {
    expect read_name(typed, owned, :front) == typed and not fronts_named(owned, typed).has(id)
  }
}
