import ./helpers { read_equation, sites_in }
import ./model { Line, Sides, Slipped }

// These let guesses.tests see how far a search's guesser gets in a turn.
pub fn search_by(take guesser: Guesser, line: Str) -> Search {
  Search { guesser, written: read_equation(line) }
}

pub fn guesser_of(search: Search) -> read Guesser { search.guesser }

// Searches with a pause after every step.
fn hint_for(above: Str, line: Str) -> Hint? {
  var search = Search(above, read_equation(line))
  loop {
    var turn = Effort { units: 1 }
    match search.advance(edit turn) {
      some(:found(hint)) => return hint
      some(:nothing_found) => return none
      none => {}
    }
  }
}

fn slip_for(above: Str, line: Str) -> Slip? { hint_for(above, line)?.slip }

fn hint_at(slip: Slip, first_column: Int, last_column: Int) -> Hint? {
  Hint { slip, first_column, last_column }
}

test "a slip in multiplying out a bracket is named" {
  expect slip_for("2(x + 3) = 10", "2x + 3 = 10") == :partial_bracket
  expect slip_for("5 - (x - 3) = 1", "5 - x - 3 = 1") == :partial_bracket
  expect slip_for("(x + 4)/2 = 5", "x + 2 = 5") == :partial_bracket
}

test "a wrong sign is named" {
  expect slip_for("3x - 5 = 7", "3x + 5 = 7") == :lost_minus
  expect slip_for("-2(x - 3) = 8", "-2x - 6 = 8") == :lost_minus
  expect slip_for("-2(x + 3) = 8", "-2x + 6 = 8") == :flipped_plus
}

test "a slip in moving a term is named" {
  expect slip_for("2x + 3 = 11", "2x = 14") == :kept_sign
  expect slip_for("2x + 3 = 11", "11 + 3 = 2x") == :kept_sign
  expect slip_for("3x = x + 8", "4x = 8") == :kept_sign
  expect slip_for("2x + 3 = 11", "2x = 11") == :dropped_term
  expect slip_for("5 - 2x = 11", "2x = 6") == :lost_minus_moving
  expect slip_for("2x + 7 = 3", "2x = 4") == :subtracted_backwards
}

test "a slip in clearing a coefficient is named" {
  expect slip_for("-2x = 6", "x = 3") == :lost_minus_dividing
  expect slip_for("-6 = 2x", "x = 3") == :lost_minus_dividing
  expect slip_for("x/2 = 6", "x = 3") == :wrong_inverse
  expect slip_for("2(x + 3) = 10", "x + 3 = 20") == :wrong_inverse
  expect slip_for("3x = 12", "x = 9") == :subtracted_coefficient
  expect slip_for("3x = 2", "x = 3/2") == :divided_backwards
  expect slip_for("2x + 4 = 10", "x + 2 = 10") == :scaled_one_side
  expect slip_for("x/2 + 3 = 5", "x + 3 = 10") == :scaled_one_term
}

test "a slip isn't named just because it leads to the same answer" {
  expect slip_for("2x + 3 = 11", each("x = 7", "4x = 28", "2x + 1 = 15")) is none
}

test "a minus that was never there can't be lost" { expect slip_for("2x = 6", "x = -3") is none }

test "a side that only begins with a minus has none to lose in dividing" {
  expect slip_for("2x = -4 + 10", "x = -3") is none
  expect slip_for("3x = -x + 8", "x = x/3 - 8/3") is none
}

test "a minus can be lost in dividing, wherever it's written" {
  expect slip_for(each("(-2)x = 6", "2x = (-6)", "2x = 4 - 10"), "x = 3") == :lost_minus_dividing
  expect slip_for(each("x/(-2) = 3", "x/-2 = 3"), "x = 6") == :lost_minus_dividing
}

test "a divisor isn't a bracket to multiply out, or one that has a coefficient" {
  expect slip_for("x/(2 + 3) = 1", "x/2 + 3 = 1") is none
  expect slip_for("x = 12/(2 + 4)", "x = 10") is none
  expect slip_for("6/(0x + 2) = 12", "2 = 2") is none
}

test "a slip that divides by zero is passed over" {
  expect slip_for("3x = 0", "x = 17") is none
  expect slip_for("0x = 5", "x = 0") is none
}

test "a hint's columns count characters" {
  expect hint_for("2×x − 3 = 7", "2x = 4") == hint_at(:kept_sign, 5, 7)
}

test "a slip that needs the sides swapped is named only if none gives the line as written" {
  expect hint_for("2x + 6 = 0", "2x = 6") == hint_at(:kept_sign, 4, 6)
  expect hint_for("2x + 6 = 0", "6 = 2x") == hint_at(:kept_sign, 1, 2)
  expect hint_for("0 = 3x - 12", "-12 = 3x") == hint_at(:kept_sign, 8, 11)
  expect hint_for("x - 5 = 0", "x = -5") == hint_at(:kept_sign, 3, 5)
  expect hint_for("2x + 3 = 11", "14 = 2x") == hint_at(:kept_sign, 4, 6)
}

test "a slip in clearing a coefficient marks just that term of its side" {
  expect hint_for("-2x + 4 = 10", "x - 2 = 5") == hint_at(:lost_minus_dividing, 1, 3)
  expect hint_for("2x + 4 = 10", "x + 2 = 20") == hint_at(:wrong_inverse, 1, 2)
  expect hint_for("2x + 4 = 10", "x + 2 = 1/5") == hint_at(:divided_backwards, 1, 2)
  expect hint_for("2x + 4 = 10", "x + 4 = 8") == hint_at(:subtracted_coefficient, 1, 2)
  expect hint_for("2x + 6 = 0", "x + 6 = 0") == hint_at(:scaled_one_term, 1, 2)
}

test "a minus before the unknown or its bracket is the coefficient -1" {
  expect hint_for("5 - x = 2", "x - 5 = 2") == hint_at(:lost_minus_dividing, 3, 5)
  expect hint_for("5 - x = 2", "5 + x = -2") == hint_at(:scaled_one_term, 3, 5)
  expect hint_for("3 - (x + 1) = 5", "x + 1 - 3 = 5") == hint_at(:lost_minus_dividing, 3, 11)
  expect hint_for("-x = 5", "x = 6") == hint_at(:subtracted_coefficient, 1, 2)
  expect hint_for("-x = 5", "x = -1/5") == hint_at(:divided_backwards, 1, 2)
  expect hint_for("-x = 5", "x = 5") == hint_at(:lost_minus, 1, 1)
}

test "a bare unknown has no coefficient" {
  expect hint_for("x = 5", "x = 4") is none
  expect hint_for("(x) = 5", "x = 4") is none
}

test "a term that ends in a division can have just its divisor cleared" {
  expect hint_for("2x/3 + 1 = 5", "2x + 1 = 15") == hint_at(:scaled_one_term, 1, 4)
  expect hint_for("2x/3 = 4", "2x = 4") == hint_at(:scaled_one_side, 1, 4)
  expect hint_for("2x/3 = 4", "2x = 4/3") == hint_at(:wrong_inverse, 1, 4)
  expect hint_for("2x/3 = 4", "x = 8/3") == hint_at(:wrong_inverse, 1, 4)
  expect hint_for("1 - x/3 = 5", "1 - x = 15") == hint_at(:scaled_one_term, 3, 7)
  expect hint_for("2(x + 1)/3 + 1 = 5", "2(x + 1) + 1 = 15") == hint_at(:scaled_one_term, 1, 10)
}

test "no other part of a coefficient is cleared by itself, and nor are two divisors at once" {
  expect hint_for("(2/3)x + 1 = 5", "2x + 1 = 15") is none
  expect hint_for("(2x)/3 = 4", "x = 8/3") is none
  expect hint_for("x/2 + x/3 = 5", "3x + 2x = 5") is none
}

test "brackets round a whole term don't hide its coefficients" {
  expect hint_for("(x/2) = 6", "x = 3") == hint_at(:wrong_inverse, 1, 5)
  expect hint_for("(x/2) = 6", "x = 6") == hint_at(:scaled_one_side, 1, 5)
  expect hint_for("(x/2) = 6", "x = 1/12") == hint_at(:divided_backwards, 1, 5)
  expect hint_for("((2x)) = 8", "x = 6") == hint_at(:subtracted_coefficient, 1, 6)
  expect hint_for("4 + (-2x) = 10", "x - 2 = 5") == hint_at(:lost_minus_dividing, 3, 9)
  expect hint_for("((x + 1)/2) = 6", "x + 1 = 3") == hint_at(:wrong_inverse, 1, 11)
  expect hint_for("(x/2) + (x/3) = 5", "x + (x/3) = 10") == hint_at(:scaled_one_term, 1, 5)
  expect hint_for("5 - (x/2) = 6", "5 + x = -12") == hint_at(:scaled_one_term, 3, 9)
  expect hint_for("(2x/3) + 1 = 5", "2x + 1 = 15") == hint_at(:scaled_one_term, 1, 6)
}

test "missing one of a bracket's factors is a slip, and missing both is two" {
  above = "2(x + 3)/4 = 5"
  expect hint_for(above, each("2x + 3/4 = 5", "x/2 + 3 = 5")) is none
  line = each("(2x + 3)/4 = 5", "(x + 6)/4 = 5", "x/2 + 6 = 5", "2x + 3/2 = 5")
  expect hint_for(above, line) == hint_at(:partial_bracket, 5, 5)
}

test "a factor can be missed on either part of a bracket, on either side" {
  expect hint_for("(2x + 6)/2 = 5", each("x + 6 = 5", "5 = x + 6", "2x + 3 = 5"))
    == hint_at(:partial_bracket, 5, 5)
  expect hint_for("18 = 3(x + 2)", each("18 = x + 6", "18 = 3x + 2"))
    == hint_at(:partial_bracket, 10, 10)
}

test "a minus that starts the term is missed with the factor before the bracket, or not at all" {
  above = "5 - 2(x + 3) = 1"
  expect hint_for(above, each("5 - 2x - 3 = 1", "5 - 2x + 3 = 1"))
    == hint_at(:partial_bracket, 9, 9)
  expect hint_for(above, "5 - 2x + 6 = 1") == hint_at(:flipped_plus, 9, 9)
}

test "a minus that starts the term is never missed with the factor after the bracket" {
  above = "7 - (x + 6)/2 = 1"
  expect hint_for(above, each("7 - x/2 + 3 = 1", "7 - x/2 - 6 = 1"))
    == hint_at(:partial_bracket, 8, 8)
  expect hint_for(above, each("7 - x + 3 = 1", "7 - x/2 + 6 = 1")) is none
}

test "a minus starts the term even after a plus, but not in a bracket or after a factor" {
  expect slip_for(each("5 + -2(x + 3) = 1", "5 − +2(x + 3) = 1"), "5 - 2x - 3 = 1")
    == :partial_bracket
  expect slip_for("5 - -2(x + 3) = 1", each("5 + 2x + 3 = 1", "5 + 2x - 3 = 1")) == :partial_bracket
  expect slip_for(each("5 + (-2)(x + 3) = 1", "5 + 2*-(x + 3) = 1"), "5 - 2x - 3 = 1") is none
}

test "partial_bracket is named ahead of a wrong sign at the same place" {
  expect hint_for("7 - (x + 6) = 1", "7 - x + 6 = 1") == hint_at(:partial_bracket, 8, 8)
  expect hint_for("7 - (x - 6) = 1", "7 - x - 6 = 1") == hint_at(:partial_bracket, 8, 8)
}

test "a factor can be missed in a bracket inside another, or in the one around it" {
  above = "2(3(x + 1) + 5)/4 = 6"
  expect hint_for(above, "(6(x + 1) + 5)/4 = 6") == hint_at(:partial_bracket, 12, 12)
  expect hint_for(above, "2(x + 3 + 5)/4 = 6") == hint_at(:partial_bracket, 7, 7)
  expect hint_for(above, "6(x + 1) + 5/4 = 6") is none
}

test "a line that also leaves a term undivided has two slips, and gets no hint" {
  expect hint_for("-2x + 4 = 10", "x + 4 = 5") is none
  expect hint_for("2x + 4 = 10", each("x + 4 = 20", "x + 4 = 1/5")) is none
}

fn bracketed(text: Str, depth: Size) -> Text { "{"(".repeat(depth)}{text}{")".repeat(depth)}" }

test "a term in 200 brackets can be moved" {
  expect hint_for("2x + {bracketed("3", 200)} = 11", "2x = 14") == hint_at(:kept_sign, 4, 406)
}

test "a term in 200 brackets keeps its coefficients" {
  (line, slip) = each(("x = 6", Slip.lost_minus_dividing), ("-2x = 4", Slip.scaled_one_side))
  expect hint_for("{bracketed("-2x/3", 200)} = 4", line) == hint_at(slip, 1, 405)
}

test "a factor can be missed on the innermost of 200 brackets" {
  expect hint_for("{bracketed("2(x + 3)/4", 199)} = 5", "x/2 + 6 = 5")
    == hint_at(:partial_bracket, 204, 204)
}

// Puts each number and letter, which has to be one character, in as many brackets as a line allows.
fn at_greatest_depth(line: Str) -> Text {
  var deep = "", depth = 0
  for byte in line.bytes {
    if byte == '(' { depth += 1 }
    if byte == ')' { depth -= 1 }
    is_value = byte.is_digit() or byte.is_letter()
    deep.add(bracketed("{Char(byte)}", if is_value { 200 - depth } else { 0 }))
  }

  deep
}

test "needless brackets don't change which slip is named" {
  above = "-2(x + 3) - 5 = 7"
  slip = each(Slip.all)
  lines = sites_in(above).filter_map(site => slip.apply(above, site))
  expect not lines.is_empty()
  for line in lines {
    _ = read_equation(line) catch _ { continue }
    expect slip_for(at_greatest_depth(above), line) == slip_for(above, line)
  }
}

// What each slip makes of `ax - b = c`, worked out by hand. Each result is (p, q, r) for the line
// px + q = r, and those of any other shape, or with fractions, are left out.
fn slips_by_hand(a: Int, b: Int, c: Int) -> List<(Slip, (Int, Int, Int))> {
  var lines: List<(Slip, (Int, Int, Int))> = [
    (:lost_minus, (a, b, c)),
    (:kept_sign, (a, 0, c - b)),
    (:kept_sign, (a, c - b, 0)),
    (:kept_sign, (a, c, -b)),
    (:dropped_term, (a, 0, c)),
    (:dropped_term, (a, -b, 0)),
    (:subtracted_backwards, (a, 0, -b - c)),
    (:subtracted_backwards, (a, -c, -b)),
    (:subtracted_coefficient, (1, -b, c - a)),
  ]
  if b % a == 0 { lines.push((:wrong_inverse, (1, -b / a, c * a))) }
  if b % a == 0 and a % c == 0 { lines.push((:divided_backwards, (1, -b / a, a / c))) }
  if b % a == 0 { lines.push((:scaled_one_side, (1, -b / a, c))) }
  if c % a == 0 { lines.push((:scaled_one_term, (1, -b, c / a))) }
  lines
}

test "of all small lines, just those that a slip gives get a hint, and it names such a slip" {
  (a, b, c) = each((2, 2, 2), (2, 1, 4), (3, 3, 1))
  by_hand = slips_by_hand(a, b, c)
  for p in 1..=a {
    for q in -4..=4 {
      for r in -8..=8 {
        match slip_for("{a}x - {b} = {c}", "{p}x + {q} = {r}") {
          some(slip) => expect by_hand.has((slip, (p, q, r)))
          none => expect by_hand.all(((_, line)) => line != (p, q, r))
        }
      }
    }
  }
}

// The lines that have their left side from one of these slips and their right side from the same or
// another, each both ways round. So some have one slip in them, and some have two.
fn mixtures(slips: [Slipped]) -> List<Sides> {
  var lines = List<Sides>()
  for a in slips {
    for b in slips {
      line = Sides { left: a.sides.left, right: b.sides.right }
      if not lines.any(earlier => earlier.equals(line)) { lines.append([line, line.swapped()]) }
    }
  }

  lines
}

test "the hint is the first slip that gives the line as written, or else with its sides swapped" (
  above: Line,
  term: Size,
) {
  by_term = above.slips_by_term()
  all = by_term.flat_map(slips => slips)
  for line in mixtures(by_term[term % by_term.size]) {
    as_written = all.first_where(slipped => slipped.sides.equals(line))?.hint
    swapped = all.first_where(slipped => slipped.sides.equals(line.swapped()))?.hint
    expect hint_for(above.text(), line.text()) == (as_written else swapped)
  }
}

test "a student who mends a slip in dividing, as she's told to, isn't marked wrong again" {
  (a, b, c) = each((-2, 4, 6), (2, -2, -2), (3, 3, 0), (2, 0, 2), (2, 4, 1))
  above = "{a}x + {b} = {c}"
  for q in -4..=4 {
    for r in -6..=6 {
      mended = match slip_for(above, "x + {q} = {r}") {
        some(:lost_minus_dividing) => "-{r}"
        some(:wrong_inverse) => "{r}/{a}/{a}"
        some(:divided_backwards) => "1/{r}"
        else => continue
      }

      expect equation.have_same_solutions(read_equation(above), read_equation("x + {q} = {mended}"))
    }
  }
}

test "a student is told to multiply out a bracket just if that would mend her line" {
  before = each("-", "6", "6*-", "6/", "6÷-", "6/+-", "6/2", "6/2*", "6/(2)", "6/(1/2)")
  (open, close) = each(("", ""), ("5(", ")"), ("5/(", ")"))
  above = "x = {open}{before}(3 + 4){close}"
  mended = "x = {open}{before}(3) + {before}(4){close}"
  is_mended = equation.have_same_solutions(read_equation(above), read_equation(mended))
  expect (slip_for(above, "x = {open}{before}(3) + 4{close}") == :partial_bracket) == is_mended
}

// Ways to write a number, most of which don't begin with its sign.
fn spellings(n: Int) -> List<Text> {
  ["{n}", "({n})", "-({-n})", "{-n}/-1", "1×{n}", "(-9 + {n + 9})", "(9 − {9 - n})"]
}

test "a minus can be lost in dividing just if a number is negative, however it's written" {
  (a, c) = (each(2, -2), each(6, -6))
  coefficient = each(spellings(a))
  for other in spellings(c) + ["-9 + {c + 9}", "9 - {9 - c}"] {
    expected: Slip? = if a < 0 or c < 0 { :lost_minus_dividing } else { none }
    expect slip_for("{coefficient}x = {other}", "x = {-c / a}") == expected
    expect slip_for("{other} = x*{coefficient}", "{-c / a} = x") == expected
  }
}

test "the unknown or its bracket has the coefficient -1 just if its signs come to a minus" {
  signs = "{each("", "+", "-")}{each("", " +", " -")}{each("", "+", "-")}"
  core = each("x", "(x + 10)", "(-x - 10)")
  term = "{signs}{core}".trim_start()
  is_minus = signs.count("-") % 2 == 1
  expect hint_for("{term} = 5", "{core} = 6")
    == if is_minus { hint_at(:subtracted_coefficient, 1, term.size) } else { none }
  expect hint_for("{term} = 5", "{core} = 4") is none
}

test "a term's last divisor can be cleared by itself, just if the term ends there" {
  rest =
    "{each("", "-", "- -")}{each("x", "2x", "x*-2", "x/2", "1/2x", "2(x + 1)", "(x/2)", "(-x)")}"
  (division, divisor) = each(("/7", 7), (" ÷ 7", 7), ("/-7", -7), ("/+(8 - 1)", 7), ("/(14/2)", 7))
  (term, line) = ("{rest}{division}", "{rest} + 1 = {100 * divisor}")
  expect hint_for("{term} + 1 = 100", line) == hint_at(:scaled_one_term, 1, term.char_count())
  for last in ["*5", "(5)", "/5"] {
    expect hint_for("{term}{last} + 1 = 100", "{rest}{last} + 1 = {100 * divisor}") is none
  }
}
