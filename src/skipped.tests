import ./helpers { read_equation }

fn written(line: Str) -> Text? {
  var turn = Effort {}
  Skipped.of(read_equation(line), edit turn)?.text
}

expect written("1.25 - 1.5x = (x - 6)/3") == "-3x/2+5/4=x/3-2"
expect written("x - 2x = 3 - 3") == "-x=0"
expect written("(2Y + 2)/2 = 1/-1") == "Y+1=-1"
expect written("-y/-2 - 1/2 = 0y + 10") == "y/2-1/2=10"
expect written("2 + 2 = -0") == "4=0"

test "a skipped line may have 200 characters" {
  digits = "9".repeat(198)
  expect written("x = {digits}") == "x={digits}"
  expect written("x = {each("-", "1", "1/")}{digits}") is none
  expect written("x/{digits[2..]} = 0") == "x/{digits[2..]}=0"
}

test "enormous numbers that cancel give a short line, and those that don't give none" {
  n = "7".repeat(20_000)
  expect written("{n}x/({n}*2) = 1.5{"0".repeat(20_000)}") == "x/2=3/2"
  expect written("x = {each(n, ".{n}", "1/{n}", "1 + 1/{n}")}") is none
}
