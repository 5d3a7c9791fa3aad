import ./dies { Telltale }
import ./sample { sample_collection }

test "a name is tidied, and only has to differ from those on its own side" {
  owned = sample_collection()
  expect read_name("  Cracked   crown ", owned, :back) == "Cracked crown"
  expect read_name("CRACKED crown", owned, :front) fails BadName { .. }
  expect read_name("CRACKED crown", owned, :front, renamed: DieId(1)) == "CRACKED crown"
  expect read_name("é".repeat(28), owned, :front).char_count() == 28
  expect read_name("é".repeat(29), owned, :front) fails BadName { .. }
}

test "a merged die's name finds the die that it went into, and stays taken" {
  var owned = sample_collection()
  [chipped, cracked] = search(owned, :front, "CROWN") else panic("there are two crowns")
  [curl] = search(owned, :front, "curl long") else panic("there's one curl")
  owned.merge(chipped, cracked)
  owned.merge(cracked, curl)
  expect search(owned, :front, "chipped") == [curl]
  expect read_name("Chipped crown", owned, :front) fails BadName { .. }
}

test "the thousandth die with the longest telltale still gets a name that fits" {
  var owned = sample_collection()
  for number in 1..=999 {
    name = Name.of("Crescent at bottom right{if number == 1 { "" } else { " {number}" }}")
    _ = owned.keep(:known(DieId(1)), :fresh(Telltale { name: name else panic("it just fits") }))
  }

  offered = suggest_name(:crescent, :bottom_right, owned, :back)
  expect read_name(offered, owned, :back) == "Crescent at bottom righ 1000"
}
