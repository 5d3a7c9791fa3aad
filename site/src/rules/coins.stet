import json { Json }
import ./dies { DieId }

// One side of a coin.
pub data Face { die: DieId }

pub data Coin { key number: Int, front: Face, back: Face, note: Text = "" }
pub Coin is Json

pub fn Coin.is_from(self, die: DieId) -> Bool { @front.die == die or @back.die == die }
