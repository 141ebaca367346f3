// A panic would end the connection, and so lose the whole classroom's work.
import ../worksheet { finish, sheet_of }

fn expect_to_survive(above: Str) {
  var sheet = sheet_of([above, "x = 97"])
  sheet.explain(2)
  all = finish(edit sheet)
  expect all.size == if all.has(:verdict(2, :wrong)) { 5 } else { 4 }
}

const keys: List<Text> = ["x", "0", "2", ".", "+", "−", "×", "/", "(", ")", "=", " ", "√"]

type KeyIndex = Int where 0 <= it < 13

test "no side of four symbols makes a check or a search panic" {
  first = each(keys)
  for second in keys {
    for third in keys {
      for fourth in keys {
        side = "{first}{second}{third}{fourth}"
        expect_to_survive("{side}=−3")
        expect_to_survive("−3x={side}")
      }
    }
  }
}

test "no typing mistake makes a check or a search panic" (
  mistakes: List<(Size, KeyIndex)>,
  junk: Text,
) {
  expect_to_survive(junk)
  for (place, key) in mistakes.first_items(8) {
    var symbols = "−8×(3(x−1)+1)÷2 − 12 = -.5x(2+1)".char_list().map(c => "{c}")
    symbols[place % symbols.size] = keys[key]
    expect_to_survive(symbols.join(""))
  }
}
