import ./bracket_model { Miss, drawn_side }
import ./equation { Equation, have_same_sides }
import ./helpers { read_equation, sites_in }
import ./linear { Linear }

// Every slip can be made on this line. Its outer bracket comes to 3x - 2, and that term's
// coefficients are -4 and 1/2.
const above = "−8×(3(x − 1) + 1)÷2 − 12 = 20"

// What each slip gives at each site where it can be made, worked out by hand.
fn by_hand(slip: Slip) -> List<Text> {
  match slip {
    :partial_bracket => [
      "-12x - 12 = 20",    // The 3 misses the 1,
      "-4x - 4 = 20",      // or the x.
      "-12x + 0.5 = 20",   // The -8 misses the last term,
      "1.5x - 17.5 = 20",  // or the first.
      "-12x - 0.5 = 20",   // So does the 8, where its minus reaches both.
      "-1.5x - 14.5 = 20",
      "-12x - 8 = 20",  // So does the division.
      "-24x + 8 = 20",
    ]
    :lost_minus => ["12x - 20 = 20", "-12x - 28 = 20", "-12x + 20 = 20"]
    :flipped_plus => ["-12x + 4 = 20"]
    :kept_sign => ["-12 = 28 - 12x", "-12x + 8 = 8", "-12x + 16 = 0"]
    :dropped_term => ["-12 = 20", "-12x + 8 = 20", "-12x - 4 = 0"]
    :lost_minus_moving => ["12 = 12x + 12"]
    :subtracted_backwards => ["-12 = -12x - 12", "-12x + 8 = -32", "12x + 24 = 0"]
    :lost_minus_dividing => ["3x + 1 = 5", "-24x - 8 = -40"]
    :wrong_inverse => ["3x + 1 = -80", "-24x - 8 = 10"]
    :subtracted_coefficient => ["3x - 14 = 24", "-24x + 4 = 19.5"]
    :divided_backwards => ["3x + 1 = -1/5", "-24x - 8 = 1/40"]
    :scaled_one_side => ["3x + 1 = 20", "-24x - 8 = 20"]
    :scaled_one_term => ["3x - 14 = -5", "-24x + 4 = 40"]
  }
}

test "each slip gives the lines that were worked out by hand" {
  slip = each(Slip.all)
  lines = sites_in(above).filter_map(site => slip.apply(above, site))
  expect lines.size == by_hand(slip).size
  for at, expected in by_hand(slip) {
    expect have_same_sides(read_equation(lines[at]), read_equation(expected))
  }
}

// What `partial_bracket` makes of a side, at each site where it gives a readable line.
fn misses_made(side: Str, is_on_left: Bool) -> List<Miss> {
  (line, margin) = if is_on_left { ("{side} = 7", 0) } else { ("7 = {side}", 4) }
  var misses = List<Miss>()
  for site in sites_in(line) {
    text = Slip.partial_bracket.apply(line, site) else continue
    slipped = read_equation(text) catch _ { continue }
    (value, other) = if is_on_left {
      (slipped.left, slipped.right)
    } else {
      (slipped.right, slipped.left)
    }

    expect other.is_same_as(Linear.of(7))
    misses.push(Miss { column: site.span.first_column(line) - margin, value })
  }

  misses
}

fn is_among(miss: Miss, others: [Miss]) -> Bool {
  others.any(other => other.column == miss.column and other.value.is_same_as(miss.value))
}

test "partial_bracket misses one factor on one part of a bracket, and changes nothing else" (
  seed: u64,
  is_on_left: Bool,
) {
  side = drawn_side(seed)
  expect read_equation("{side.text} = 7").left.is_same_as(side.value)
  made = misses_made(side.text, is_on_left)
  for miss in made { expect is_among(miss, side.misses) }

  // Every such line is made, unless it's no different from the line above.
  for miss in side.misses {
    expect is_among(miss, made) or miss.value.is_same_as(side.value)
  }
}

// What the slips in clearing a coefficient make of `term = 7`.
fn clearings(term: Str) -> List<(Slip, Equation)> {
  line = "{term} = 7"
  var made = List<(Slip, Equation)>()
  for site in sites_in(line) {
    for slip in Slip.all.filter(slip => slip.made_at is :coefficient) {
      text = slip.apply(line, site) else continue
      expect site.span.of(line) == term
      made.push((slip, read_equation(text)))
    }
  }

  made
}

fn are_all_among(lines: [(Slip, Equation)], others: [(Slip, Equation)]) -> Bool {
  lines.all(line => others.any(other => other.0 == line.0 and have_same_sides(other.1, line.1)))
}

const products: List<Text> = [
  "2",
  "x",
  "2x",
  "x/-2",
  "2x/3",
  "(2x)/3",
  "(2/3)x",
  "(-(x - 1))2/(1 + 2)",
  "6/(0x + 2)",
]

test "a term in brackets has the coefficients that it would have without them, and any -1" {
  signs = each("", "-", "+ -", "- -")
  var inside = "{each("", "-")}{each(products)}"
  for _ in 0..each(0..=2) { inside = "{each("", "-")}( {inside} )" }

  var expected = clearings("{signs}{inside}")
  if signs.count("-") == 1 and inside.has('x') { expected.append(clearings("-1({inside})")) }
  made = clearings("{signs}({inside})")
  expect are_all_among(expected, made) and are_all_among(made, expected)
}

test "brackets that hold a sum, or only part of a term, add no coefficient" {
  inside = each("-x", "2x", "(2x/3)", "-(-2x)")
  for sum in ["({inside} + 1)", "(1 - {inside})", "(({inside} + 1))"] {
    expect clearings(sum).is_empty() and clearings("-{sum}").size == 6
  }

  for term in ["({inside})5", "5({inside})", "(({inside})/5)", "((5)({inside}))"] {
    expect clearings(term).size == 6
  }
}
