// The made-up series that the page opens with.
import ./coins { Correction }
import ./collection { Collection }
import ./dies { DieId, Flaw, Name, Pick, Spot, Telltale }

pub const sample_series = "Pennies of King Aldric"

table SampleDie | called: Name    | flaw: Flaw | spot: Spot {
  cracked_crown | "Cracked crown" | :crack     | :top
  ring_nose     | "Ring nose"     | :ring      | :middle
  long_curl     | "Long curl"     | :crescent  | :left
  split_chin    | "Split chin"    | :crack     | :bottom
  pearl_earring | "Pearl earring" | :pellet    | :right
  chipped_crown | "Chipped crown" | :wedge     | :top_right
  collar_cross  | "Collar cross"  | :cross     | :bottom_left
  broken_arm    | "Broken arm"    | :crack     | :right
  stray_pellet  | "Stray pellet"  | :pellet    | :top_left
  hollow_heart  | "Hollow heart"  | :ring      | :middle
  low_moon      | "Low moon"      | :crescent  | :bottom_right
  wedge_foot    | "Wedge foot"    | :wedge     | :bottom
  little_cross  | "Little cross"  | :cross     | :top_right
  rim_crack     | "Rim crack"     | :crack     | :bottom_left
}

const sample_coins: List<(SampleDie, SampleDie, Text)> = [
  (:cracked_crown, :broken_arm, "Grandad's, worn smooth"),
  (:long_curl, :hollow_heart, "Full flan, old toning"),
  (:cracked_crown, :stray_pellet, "Weak on the face"),
  (:split_chin, :low_moon, "Spring fair, £45"),
  (:ring_nose, :stray_pellet, "Sharp portrait"),
  (:chipped_crown, :rim_crack, "Could this be Cracked crown, later in its life?"),
  (:long_curl, :low_moon, ""),
  (:cracked_crown, :broken_arm, "Clipped"),
  (:split_chin, :wedge_foot, "Double struck"),
  (:pearl_earring, :wedge_foot, ""),
  (:collar_cross, :rim_crack, "Field find, bent"),
  (:pearl_earring, :little_cross, "Autumn fair, £60"),
]

pub fn sample_collection() -> Collection {
  var made = Collection(sample_series), ids = Map<SampleDie, DieId>()
  for (front, back, note) in sample_coins {
    {
      coin = made.keep(front.pick(ids), back.pick(ids))
      made.correct(coin.number, Correction { note })
      (ids[front], ids[back]) = (coin.front.die, coin.back.die)
    } catch _ {
      panic("each sample coin has one front and one back")
    }
  }

  made
}

fn SampleDie.pick(self, ids: Map<SampleDie, DieId>) -> Pick {
  if ids.get(self) is some(id) { return :known(id) }
  :fresh(Telltale { name: @called, flaw: @flaw, spot: @spot }, is_name_offered: false)
}
