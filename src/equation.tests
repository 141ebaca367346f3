// The equation slope * x + offset = right.
fn simple(slope: Int, offset: Int, right: Int) -> Equation {
  left = Linear.unknown().times(Linear.of(slope)).plus(Linear.of(offset))
  Equation { left, right: Linear.of(right), letter: 'x' }
}

test "equations with one solution" {
  expect have_same_solutions(simple(2, 3, 11), simple(-1, 0, -4))
  expect have_same_solutions(simple(3, 0, 1), simple(6, 1, 3))
  expect not have_same_solutions(simple(2, 3, 11), simple(2, 0, 14))
}

test "multiplying both sides by zero gains solutions" {
  expect not have_same_solutions(simple(2, 0, each(0, 8)), simple(0, 0, 0))
}

test "equations that are always true, or never" {
  expect have_same_solutions(simple(0, 3, 3), simple(0, 0, 0))
  expect have_same_solutions(simple(0, 3, 4), simple(0, 0, 9))
  expect not have_same_solutions(simple(0, 3, 4), simple(0, 0, 0))
}

test "having the same solutions isn't having the same sides" {
  line = simple(2, 0, 14)
  swapped = Equation { ..line, left: line.right, right: line.left }
  expect have_same_sides(line, line) and not have_swapped_sides(line, line)
  expect have_swapped_sides(line, swapped) and not have_same_sides(line, swapped)

  other = each(simple(1, 0, 7), simple(2, 1, 15))
  expect not have_same_sides(line, other) and not have_swapped_sides(swapped, other)
}
