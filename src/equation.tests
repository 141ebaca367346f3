// The equation slope * x + offset = right.
fn simple(slope: Int, offset: Int, right: Int) -> Equation {
  left = Linear.unknown().times(Linear.of(slope)).plus(Linear.of(offset))
  Equation { left, right: Linear.of(right), letter: 'x' }
}

test "equations with one solution" {
  expect have_same_solutions(simple(2, 3, 11), simple(-1, 0, -4))
  expect have_same_solutions(simple(3, 0, 1), simple(6, 1, 3))
  expect not have_same_solutions(simple(2, 3, 11), simple(2, 0, 14))
}

test "multiplying both sides by zero gains solutions" {
  expect not have_same_solutions(simple(2, 0, each(0, 8)), simple(0, 0, 0))
}

test "equations that are always true, or never" {
  expect have_same_solutions(simple(0, 3, 3), simple(0, 0, 0))
  expect have_same_solutions(simple(0, 3, 4), simple(0, 0, 9))
  expect not have_same_solutions(simple(0, 3, 4), simple(0, 0, 0))
}
