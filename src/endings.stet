// Whether a search for a hint or a working has arrived at the line that the student wrote.
import ./effort { Effort }
import ./equation { Equation, have_same_sides, have_swapped_sides, same_sides_keep_solutions }

// Which way round it ends at that line.
pub type Ending = as_written | swapped

// Returns none if `last` isn't the written line. A search that has no use for a swapped ending can
// save that comparison.
pub fn ending_at(
  written: Equation,
  last: Equation,
  edit effort: Effort,
  may_swap: Bool = true,
) -> Ending? {
  spec is_as_written = last.meaning().has_sides_of(written.meaning())
  spec is_swapped = last.meaning().has_sides_of(written.meaning().swapped())
  claim (result == :as_written) == is_as_written
  claim (result == :swapped) == (may_swap and is_swapped and not is_as_written)
  claim if result is not none { last.meaning().is_equivalent_to(written.meaning()) }

  effort.spend_on_words(last.word_count() * written.word_count())
  if have_same_sides(last, written) { return :as_written }
  if not may_swap or not have_swapped_sides(last, written) { return none }
  proof same_sides_keep_solutions(last, written.swapped())
  :swapped
}
