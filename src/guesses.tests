import ./helpers { sites_in }
import ./hints { guesser_of, search_by }

fn Guesser.has_no_guess(self) -> Bool { @guesses.is_empty() and @trial is none }

// How many guesses a search takes up in its first turn. The line above has no minus sign to lose,
// so `lost_minus` is never read, where `dropped_term` is read and compared.
fn guesses_in_a_turn(slip: Slip, above: Str, line: Str) -> Int {
  var guesser = Guesser(above)
  site = sites_in(above)[0]
  for _ in 0..5_000 { guesser.guesses.push_back(Guess { slip, site }) }

  var search = search_by(guesser, line), turn = Effort {}
  expect search.advance(edit turn) is none
  5_000 - guesser_of(search).guesses.size
}

test "copying an enormous line uses up a search's turn sooner" {
  expect guesses_in_a_turn(:lost_minus, "x = 1", "x = 2") == 2_000
  expect guesses_in_a_turn(:lost_minus, "x = 1{" ".repeat(99_995)}", "x = 2") == 2
}

test "comparing with an enormous number uses up a search's turn sooner" {
  expect guesses_in_a_turn(:dropped_term, "x = 1", "x = 2") > 100
  expect guesses_in_a_turn(:dropped_term, "x = 1", "x = {"2".repeat(99_996)}") <= 13
}

test "a search's turn ends even while it finds no site" {
  var search = search_by(Guesser("x{"*1".repeat(5_000)} = 1"), "x = 2")
  for _ in 0..5 {
    var turn = Effort {}
    expect search.advance(edit turn) is none
    expect guesser_of(search).has_no_guess()
  }
}

test "a search's turn ends while it looks for the ends of a bracket's term" {
  brackets = "(1)".repeat(4_000)
  var search = search_by(Guesser("2(x + 1{brackets}){brackets} = 1"), "x = 2")
  for _ in 0..12 {
    var turn = Effort {}
    expect search.advance(edit turn) is none
    expect guesser_of(search).has_no_guess()
  }
}
