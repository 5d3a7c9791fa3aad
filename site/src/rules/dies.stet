// A die is one of the two stamps that a penny was struck between.
import json { Json }
import text_search
import unicode

pub const max_name_length = 28

pub type DieId = distinct Int

pub table Side | title: Str {
  front        | "Front"
  back         | "Back"
}

pub fn Side.other(self) -> Side {
  if self == :front { :back } else { :front }
}

pub type Name = Text where 1 <= it.char_count() <= max_name_length

// A name as it reads, with plain spaces, and without the characters that don't show, which pasted
// text often has.
fn visible_part(name: Str) -> Text {
  var shown = ""
  for char in name.chars {
    if not unicode.is_default_ignorable(char) { shown.push_char(char) }
  }

  unicode.words(shown).join(" ")
}

// Names are sorted by this, which also ignores case.
pub fn spelling(name: Str) -> Text { unicode.name_key(visible_part(name)) }

// Names are compared and searched by this, which also ignores accents and the kind of apostrophe.
pub fn name_key(name: Str) -> Text {
  var plain = ""
  for char in spelling(name).chars {
    match char {
      '\0'..='~' => plain.push_char(char)
      '‘' | '’' | 'ʼ' => plain.add("'")
      else => plain.add(without_accents("{char}"))
    }
  }

  unicode.words(plain).join(" ")
}

// text_search can tell an accent from a part of a letter, such as the breve of й. Its own result
// won't do, since that also makes ø an o.
fn without_accents(letter: Str) -> Text {
  folded = text_search.fold(letter)
  if folded.is_empty() { return "" }
  [base, _, ..] = unicode.nfd(letter).chars.list() else return letter
  if text_search.fold("{base}") == folded { "{base}" } else { letter }
}

pub table Flaw | label: Str {
  crack        | "Crack"
  pellet       | "Pellet"
  ring         | "Ring"
  cross        | "Cross"
  crescent     | "Crescent"
  wedge        | "Wedge"
}

// Where a flaw is, as a square of a three by three grid that's laid over the die.
pub table Spot | label: Str     | column: Int | row: Int {
  top_left     | "Top left"     | -1          | -1
  top          | "Top"          | 0           | -1
  top_right    | "Top right"    | 1           | -1
  left         | "Left"         | -1          | 0
  middle       | "Middle"       | 0           | 0
  right        | "Right"        | 1           | 0
  bottom_left  | "Bottom left"  | -1          | 1
  bottom       | "Bottom"       | 0           | 1
  bottom_right | "Bottom right" | 1           | 1
}

// What the collector knows a die by.
pub data Telltale { name: Name, flaw: Flaw = :crack, spot: Spot = :top }

// A telltale in a form, whose name may be blank or unfit.
pub data Sketch { name: Text, flaw: Flaw = :crack, spot: Spot = :top }

pub fn Sketch.is_unnamed(self) -> Bool { visible_part(@name).is_empty() }

// An offered name describes the mark, so it's left out, and is offered afresh if that changes.
pub fn Telltale.sketch(self, is_name_offered: Bool = false) -> Sketch {
  Sketch { name: if is_name_offered { "" } else { @name }, flaw: @flaw, spot: @spot }
}

// A die that's merged into another is kept, so that the merge can be undone at any time.
pub data Die { side: Side, telltale: Telltale, merged_into: DieId? = none }
pub Die is Json

pub spec fn Die.is_called(self, name: Str, side: Side) -> Bool {
  @side == side and name_key(@telltale.name) == name_key(name)
}

// Two dies of a side share a name afterward only if they did before, as those of a backup may.
pub spec fn adds_no_namesakes(before: Map<DieId, Die>, after: Map<DieId, Die>) -> Bool {
  every a, _ in after {
    every b, _ in after {
      not are_namesakes(after, a, b) or are_namesakes(before, a, b)
    }
  }
}

spec fn are_namesakes(all_dies: Map<DieId, Die>, a: DieId, b: DieId) -> Bool {
  a != b
    and all_dies.get(a) is some(first)
    and all_dies.get(b) is some(second)
    and first.is_called(second.telltale.name, second.side)
}

// One die of a coin in the hand. A fresh one isn't in the collection until the coin is kept, and
// has the offered name if its form's field was left blank.
pub type Pick = known(DieId) | fresh(telltale: Telltale, is_name_offered: Bool)
