// How much work is left in a turn. One unit is about what it takes to read one ordinary symbol.

const units_per_turn = 2_000  // This is about half a millisecond.
const word_operations_per_unit = 100

pub data Effort { units: Int = units_per_turn }

pub fn Effort.remains(self) -> Bool { @units > 0 }

// A step that has begun is finished, so the last one of a turn may overspend.
pub fn Effort.spend(edit self, units: Int) { @units -= units }

// Pays for copying or multiplying machine words, so that enormous numbers use up a turn sooner.
pub fn Effort.spend_on_words(edit self, operations: Int) {
  @spend(operations / word_operations_per_unit)
}
