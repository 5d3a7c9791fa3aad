// What finds a coin in My coins, besides the number, the names and the note in its row. The table
// does the searching, and lists a coin if it has every word that's typed.
import ./coins { Coin }
import ./collection { Collection }
import ./dies { DieId, name_key }
import ./merges { follow_merges, holder }

// A search that's just "No." and a number.
pub data NumberSearch { number: Int, typed: Text }

pub fn read_number_search(typed: Str) -> NumberSearch? {
  words = name_key(typed).words().list().filter(word => word != "+").join(" ")
  digits = (try words.strip_prefix("no.")).trim()
  NumberSearch { number: try digits.parse_digits(10), typed }
}

// Every coin has the "+" that's written between its dies, so a lone one rules none out. Only the
// coin whose number is asked for has the words that ask, so "No. 1" doesn't find coin 12.
pub fn other_terms(coin: Coin, merged: Map<DieId, List<Text>>, asked: NumberSearch?) -> List<Text> {
  claim every id, names in merged {
    every name in names { not coin.is_from(id) or result.has(name) }
  }

  var terms: List<Text> = ["+"]
  if merged.get(coin.front.die) is some(names) { terms += names }
  if merged.get(coin.back.die) is some(names) { terms += names }
  if asked is some(search) and search.number == coin.number { terms.push(search.typed) }
  terms
}

// The names of the merged dies, under the die on the diagram that each has gone into.
pub fn merged_names(owned: Collection) -> Map<DieId, List<Text>> {
  claim every id, die in owned.dies {
    die.merged_into is none
      or (result.get(holder(owned, id)) is some(names) and names.has(die.telltale.name))
  }

  var found = Map<DieId, List<Text>>()
  for id, die in owned.dies {
    if die.merged_into is none { continue }
    found.get_or_insert(follow_merges(owned, id), []).push(die.telltale.name)
  }

  found
}
