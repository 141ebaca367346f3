// The ways to type a minus or a space make no difference to any result.
import random { Rng }
import ../marks { Mark }
import ../model
import ../news { News }
import ../worksheet { finish, marks_now, sheet_of }

// Types each minus and each space in any of the ways that it can be.
fn retyped(line: Str, edit rng: Rng) -> Text {
  var text = ""
  for c in line.chars {
    text.push_char(match c {
      '-' => ['-', '−', '\u{2013}'][rng.below(3)]
      ' ' => [' ', '\u{a0}'][rng.below(2)]
      else => c
    })
  }

  text
}

fn results_and_marks(above: Str, line: Str) -> (List<News>, List<Mark>) {
  var sheet = sheet_of([above, line])
  sheet.explain(2)
  results = finish(edit sheet)
  (results, marks_now(sheet))
}

test "a step gets the same results and marks whichever minus signs and spaces it's typed with" (
  above: model.Line,
  seed: u64,
) {
  var rng = random.new(seed)
  slips = above.slips_by_term().flat_map(slips => slips)
  slipped = slips[rng.below(slips.size)].sides.text()
  for line in [above.text(), slipped, "  x  =  - {rng.below(4)} ", "- x - 1 1/2 = -"] {
    expect results_and_marks(retyped(above.text(), edit rng), retyped(line, edit rng))
      == results_and_marks(above.text(), line)
  }
}
