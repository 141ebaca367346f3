import random
import ./helpers { read_equation }
import ./model { Line }
import ./working_model { all_routes, preferred }

// Searches with a pause after every step.
fn working_for(above: Str, line: Str) -> Working? {
  var explainer = Explainer(above, read_equation(above), read_equation(line))
  loop {
    var turn = Effort { units: 1 }
    if explainer.advance(edit turn) { return explainer.best_so_far() }
  }
}

fn shown(above: Str, line: Str) -> Text? {
  Working { order, skipped, hint } = try working_for(above, line)
  "{order.name} {skipped} {hint.slip.name} {hint.first_column}-{hint.last_column}"
}

expect shown("2x + 3 = 11", "x = 7") == "slip_first 2x=14 kept_sign 4-6"
expect shown("2x + 3 = 11", "7 = x") == "slip_first 2x=14 kept_sign 4-6"
expect shown("5x + 3 = 2x + 12", "3x = 15") == "slip_first 5x=2x+15 kept_sign 4-6"
expect shown("5x + 3 = 2x + 12", "7x = 9") == "slip_first 7x+3=12 kept_sign 10-11"
expect shown("2x + 3 = 11", "x = 16") == "slip_second 2x=8 wrong_inverse 1-2"
expect shown("3x + 2x = 10", "x = 50") == "slip_second 5x=10 wrong_inverse 1-2"
expect shown("2(x + 3) = 10", "2x = 16") == "slip_second 2x+6=10 kept_sign 3-4"
expect shown("3(y + 2) = 18", "3y = 16") == "slip_first 3y+2=18 partial_bracket 5-5"
expect shown("3(x + 2) = x + 10", "2x = 8") == "slip_first 3x+2=x+10 partial_bracket 5-5"
expect shown("0.25 - 1.5x = 2", "x = -1.5") == "slip_first -3x/2=9/4 kept_sign 1-4"
expect shown("7 - x = 3", "x = -10") == "slip_first -x=10 kept_sign 1-1"
expect shown("x/3 + 1 = 5", "x = 4/3") == "slip_second x/3=4 wrong_inverse 1-3"
expect shown("2x/3 + 1 = 5", "2x = 14") == "slip_first 2x+1=15 scaled_one_term 1-4"
expect shown("2x/3 + 1 = 5", "2x = 4/3") == "slip_second 2x/3=4 wrong_inverse 1-4"
expect shown("(x/2) + (x/3) = 5", "x = 15/2") == "slip_first 4x/3=10 scaled_one_term 1-5"

test "a sound step may only simplify" {
  expect shown("2(x + 3) = 5(x + 2)", "2x = 5x + 16") == "slip_second 2x+6=5x+10 kept_sign 3-4"
}

test "partial_bracket is preferred to kept_sign, which also fits" {
  expect shown("-(x + 6) = 2", "-x = -4") == "slip_first -x+6=2 partial_bracket 5-5"
}

test "two slips, two sound steps or a wrong sum have no working" {
  expect shown("5x + 3 = 2x + 12", each("7x = 15", "x = 5")) is none
  expect shown("2x + 3 = 11", "2x = 9") is none
}

test "a working whose skipped line has over 200 characters doesn't count" {
  d = "1{"0".repeat(196)}"
  expect shown("2x + 4 = {d}", "x = ({d} + 4)/2")
    == "slip_first 2x=1{"0".repeat(195)}4 kept_sign 4-6"
  expect shown("2x + 4 = {d}0", "x = ({d}0 + 4)/2") is none
}

test "a working that's too long gives way to a shorter one" {
  d = "1{"0".repeat(196)}"
  expect shown("200x + 400 = {d}", "x = ({d} + 400)/200")
    == "slip_second x+2=5{"0".repeat(193)} kept_sign 2-3"
}

test "enormous numbers that cancel don't hide a working" {
  n = "7".repeat(5_000)
  expect shown("2x + 3 = 11*{n}/{n}", "x = 7*{n}/{n}") == "slip_first 2x=14 kept_sign 4-6"
  expect shown("2x + 3 = 11*{n}/{n}", "x = 16") == "slip_second 2x=8 wrong_inverse 1-2"
}

test "a skipped line has the letter of the line above, even if the student's line has none" {
  expect shown("2Y + 3 = Y + 3Y", "3 = 0")?.contains("Y") == true
}

test "the working is one that the model prefers, and there's none only if the model has none" (
  above: Line,
  seed: u64,
) {
  routes = all_routes(above)
  var rng = random.new(seed)
  for _ in 0..4 {
    (end, other) = (routes[rng.below(routes.size)].end, routes[rng.below(routes.size)].end)
    for line in [end, end.swapped(), end.mixed_with(other)] {
      allowed = preferred(routes, line)
      match working_for(above.text(), line.text()) {
        some(working) => expect allowed.has(working)
        none => expect allowed.is_empty()
      }
    }
  }
}
