import ./helpers { sites_in }
import ./site_model { Sum, line_and_sites }

fn described(line: Str) -> Text {
  sites_in(line)
    .map(site => match site.role {
      :sign => "sign {site.span.of(line)}"
      :split(omission) => "{omission.factor.of(line)} on {omission.applied_to}"
      :term => "[{site.span.of(line)}]"
      :coefficient(coefficient) => "of {coefficient.cleared_from(line, site.span)}"
    })
    .join(", ")
}

test "each sign, term and coefficient is a site" {
  expect described("2x + 3 = 11") == "[2x], of x, sign +, [+ 3], [11]"
  expect described("-x = 2*-3") == "sign -, [-x], of x, sign -, [2*-3]"
  expect described("x/2 = (x)") == "[x/2], of x, [(x)]"
}

test "a sign between a bracket's terms has a site for each way to miss a factor beside it" {
  expect described("3(-(x) - 1)/4 = 0")
    == "sign -, 3 on ahead, 3 on rest, /4 on ahead, /4 on rest, sign -, "
      + "[3(-(x) - 1)/4], of (-(x) - 1), of 3(-(x) - 1), [0]"
  expect described("(1 + 2)x = 0") == "x on ahead, x on rest, sign +, [(1 + 2)x], of x, [0]"
  expect described("x(1 + 2) = 0") == "x on ahead, x on rest, sign +, [x(1 + 2)], of x, [0]"
  expect described("2(3(x - 1)) = 0")
    == "3 on ahead, 3 on rest, sign -, [2(3(x - 1))], of (3(x - 1)), [0]"
}

test "a line's signs, splits, terms and coefficients are the model's, however its brackets nest" (
  left: Sum,
  right: Sum,
) {
  (line, expected) = line_and_sites(left, right)
  expect sites_in(line) == expected
}
