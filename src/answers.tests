const plain_numbers: List<Text> = [
  "4",
  "-0",
  "007",
  "-1.50",
  ".5",
  "2.",
  "3/2",
  "-6/4",
  " − 3 ÷\t2 ",
]

const other_sides: List<Text> = [
  "+4",
  "--4",
  "-+4",
  "(4)",
  "-(3/2)",
  "3/-2",
  "3/+2",
  "3/(2)",
  "-4.5/3",
  "3/1.5",
  "4.0/2",
  "4/2.",
  "-6/2/2",
  "0 - 1.5",
  "2*2",
  "3/2x",
  "-x",
  "+x",
  "1x",
  "x/1",
  "(x)",
  "x + 0",
  "-",
  "",
]

test "a plain number beside the unknown or another plain number is an answer" {
  number = each(plain_numbers)
  for other in plain_numbers + ["x", " Y "] {
    expect is_answer("{number}={other}") and is_answer("{other}={number}")
  }
}

test "no other side is part of an answer" {
  side = each(other_sides)
  for other in plain_numbers + other_sides + ["x"] {
    expect not is_answer("{side}={other}") and not is_answer("{other}={side}")
  }
}

expect not is_answer("x = x")
expect not is_answer("4")
expect not is_answer("x = 4 = 4")
