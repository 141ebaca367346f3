// How much work is left in a turn. One unit is about what it takes to read one ordinary symbol.

const units_per_turn = 2_000  // This is about half a millisecond.

pub data Effort { units: Int = units_per_turn }

pub fn Effort.remains(self) -> Bool { @units > 0 }

// A step that has begun is finished, so the last one of a turn may overspend.
pub fn Effort.spend(edit self, units: Int) { @units -= units }
