import ./helpers { sites_in }

fn described(line: Str) -> Text {
  sites_in(line)
    .map(site => match site.role {
      :sign => "sign {site.span.of(line)}"
      :inner_sign => "inner {site.span.of(line)}"
      :term(none) => "[{site.span.of(line)}]"
      :term(some(core)) => "[{site.span.of(line)}] of {core.of(line)}"
    })
    .join(", ")
}

expect described("2x + 3 = 11") == "[2x] of x, sign +, [+ 3], [11]"
expect described("-x = 2*-3") == "sign -, [-x], sign -, [2*-3]"
expect described("x/2 = (x)") == "[x/2] of x, [(x)]"
expect described("3(-(x) - 1)/4 = 0") == "sign -, inner -, [3(-(x) - 1)/4] of (-(x) - 1), [0]"
expect described("(1 + 2)x = 0") == "inner +, [(1 + 2)x] of x, [0]"
