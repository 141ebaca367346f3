import ./helpers { read_equation }

fn is_identity(line: Str) -> Bool {
  equation.have_same_solutions(read_equation(line), read_equation("0 = 0"))
}

test "notation means what it does at school" {
  expect is_identity(
    each(
      "2 + 3*4 = 14",
      "10 - 3 - 2 = 5",
      "24/4/2 = 3",
      "6/-2 = -3",
      "5 - -x = 5 + x",
      "-(x - 3) = 3 - x",
      "2(x + 3) = 2x + 6",
      "(x + 1)2 = (2)(x + 1)",
      "1/2x = x/2",
      "6 ÷ 2 × y − 1 = 3·y - 1",
      "\t.5 + 2. = 5/2 ",
    )
  )
}

test "numbers are exact, however long they are" {
  expect is_identity("0.1 + 0.2 = 0.3")
  expect not is_identity("1/3 = 0.33333333333333333333333333")
  expect is_identity("{"9".repeat(6_000)} + 1 = 1{"0".repeat(6_000)}")
}

expect read_equation("") fails Problem { column: 1, reason: :missing_value }
expect read_equation("x + = 1") fails Problem { column: 5, reason: :missing_value }
expect read_equation("x = *2") fails Problem { column: 5, reason: :missing_value }
expect read_equation("() = 1") fails Problem { column: 2, reason: :missing_value }
expect read_equation("−x^2 = 4") fails Problem { column: 3, reason: :unknown_symbol }
expect read_equation("x = 1.2.3") fails Problem { column: 5, reason: :bad_number }
expect read_equation("x = .") fails Problem { column: 5, reason: :bad_number }
expect read_equation("x = 1 1/2") fails Problem { column: 7, reason: :missing_operator }
expect read_equation("x2 = 4") fails Problem { column: 2, reason: :missing_operator }
expect read_equation("x) = 1") fails Problem { column: 2, reason: :unopened_bracket }
expect read_equation("(x = 1)") fails Problem { column: 4, reason: :unclosed_bracket }
expect read_equation("x + 1") fails Problem { column: 6, reason: :missing_equals }
expect read_equation("x = 1 = 1") fails Problem { column: 7, reason: :second_equals }
expect read_equation("x = y") fails Problem { column: 5, reason: :second_letter }
expect read_equation("x*x = 4") fails Problem { column: 3, reason: :not_linear }
expect read_equation("6/x = 2") fails Problem { column: 3, reason: :not_linear }
expect read_equation("x/(2 - 2) = 1") fails Problem { column: 9, reason: :division_by_zero }

test "200 brackets may be open" {
  expect is_identity("{"(".repeat(200)}x{")".repeat(200)} = x")
  expect read_equation("(".repeat(201)) fails Problem { column: 201, reason: :too_deep }
}

type Digit = Int where 1 <= it <= 9

type Change =
  | add(Digit)
  | add_unknowns(Digit)
  | subtract_from(Digit)
  | multiply(Digit)
  | divide(Digit)
  | negate

// The value at x = 7 is worked out beside the text, without Linear.
test "a generated expression has the value that plain arithmetic gives" (changes: List<Change>) {
  var text = "x", top = Integer.from_int(7), bottom = Integer.from_int(1)
  for change in changes.first_items(max_open_brackets) {
    match change {
      :add(n) => {
        text = "{text} + {n}"
        top = top.add(bottom.mul_int(n))
      }
      :add_unknowns(n) => {
        text = "{n}x + {text}"
        top = top.add(bottom.mul_int(7 * n))
      }
      :subtract_from(n) => {
        text = "{n} - ({text})"
        top = bottom.mul_int(n).sub(top)
      }
      :multiply(n) => {
        text = "{n}({text})"
        top = top.mul_int(n)
      }
      :divide(n) => {
        text = "({text})/-{n}"
        bottom = bottom.mul_int(-n)
      }
      :negate => {
        text = "-({text})"
        top = top.neg()
      }
    }
  }

  side = read_equation("{text} = 0").left
  expect side.slope.mul_int(7).add(side.offset).mul(bottom) == top.mul(side.denominator)
}

fn turns_to_read(line: Str) -> Int {
  var reading = Reader(line), turns = 1
  loop {
    var turn = Effort {}
    if reading.advance(edit turn) is not none { return turns }
    turns += 1
  }
}

test "a turn reads 2,000 ordinary symbols" {
  expect turns_to_read("x={"+1".repeat(9_998)}") == 10
  expect turns_to_read("x={"+1".repeat(10_000)}") == 11
}

test "enormous numbers use up a turn sooner" {
  // The steps add, multiply, divide or negate. 50,000 digits fill 2,596 words, so each step costs
  // at least 25 units, where a small number's costs only its symbols.
  steps = each("+1".repeat(900), "*1".repeat(900), "/1".repeat(900), "*{"-".repeat(900)}1")
  enormous = "7".repeat(50_000)
  expect turns_to_read("x=7{steps}") == 1
  expect turns_to_read("x={enormous}") == 2
  expect turns_to_read("x={enormous}{steps}") >= 12
}
