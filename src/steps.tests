import ./equation { have_same_sides }
import ./helpers { read_equation }

fn after(step: Step, line: Str) -> Equation? {
  var turn = Effort {}
  step.apply(read_equation(line), edit turn)
}

const by_hand: List<(Step, Text)> = [
  (:simplify, "5x/2 + 3 = 2x - 1/3"),
  (:from_left(:move_x_term), "3 = -x/2 - 1/3"),
  (:from_right(:move_x_term), "x/2 + 3 = -1/3"),
  (:from_left(:move_number), "5x/2 = 2x - 10/3"),
  (:from_right(:move_number), "5x/2 + 10/3 = 2x"),
  (:from_left(:move_both), "10/3 = -x/2"),
  (:from_right(:move_both), "x/2 = -10/3"),
  (:from_left(:divide), "x + 6/5 = 4x/5 - 2/15"),
  (:from_right(:divide), "5x/4 + 3/2 = x - 1/6"),
]

expect sound_steps == by_hand.map(((step, _)) => step)

test "each step gives the line that was worked by hand" {
  (step, line) = each(by_hand)
  expect after(step, "1 + 2.5x + 2 = (6x - 1)/3") is some(next)
    and have_same_sides(next, read_equation(line))
}

test "no step divides by a coefficient of 0" {
  expect after(:from_left(:divide), each("3 = 2x", "x - x + 3 = 2x")) is none
  expect after(:from_right(:divide), "2x = 0x + 3") is none
}

test "a step on enormous numbers uses up a turn" {
  var turn = Effort {}
  _ = each(sound_steps).apply(read_equation("x = .{"7".repeat(10_000)}"), edit turn)
  expect not turn.remains()
}
