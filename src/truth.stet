// What it takes for news to be true of the text that a student wrote. Only claims use this. Lines
// are numbered from 1.
import ./grammar { has_answer_form, line_meaning }
import ./marks { Mark }
import ./meanings { Meaning }
import ./news { News }

pub spec fn is_true_of(news: News, lines: [Text]) -> Bool {
  match news {
    :verdict(number, :start) => number == 1 and is_sound(lines, number)
    :verdict(number, :right) => number > 1 and is_sound(lines, number)
    :verdict(number, :wrong) | :hint(number, :nothing_found) => is_wrong(lines, number)
    :verdict(number, :unreadable(_)) => is_unreadable(lines, number)

    // These don't judge the line. Worksheet's claims say when they can be given.
    :verdict(_, :timeout | :unchecked(_)) => true

    :hint(number, :found(hint)) => is_wrong(lines, number)
      and meaning(lines, number) is some(line)
      and hint.reproduces(lines[number - 2], line)

    :working(_, none) => true
    :working(number, some(working)) => is_wrong(lines, number)
      and meaning(lines, number) is some(line)
      and working.joins(lines[number - 2], line)

    :first_fault(:no_fault) => is_sound_above(lines, lines.size + 1)
    :first_fault(:at(number)) => is_sound_above(lines, number) and is_faulty(lines, number)
    :first_fault(:unknown(number)) => is_sound_above(lines, number)
  }
}

// Whether lines 1 to `number` have earned this mark.
pub spec fn is_earned(mark: Mark, lines: [Text], number: Int) -> Bool {
  1 <= number <= lines.size and match mark {
    :solved => is_sound_above(lines, number + 1) and has_answer_form(lines[number - 1])
    :unfinished => is_sound_above(lines, number + 1) and not has_answer_form(lines[number - 1])
    :wrong => not is_sound_above(lines, number + 1)

    // This doesn't judge the work. Worksheet's claims say when it can be given.
    :undecided => true
  }
}

pub spec fn has_first_lines_solutions(lines: [Text], number: Int) -> Bool {
  meaning(lines, 1) is some(first)
    and meaning(lines, number) is some(line)
    and first.is_equivalent_to(line)
}

pub proof fn sound_steps_keep_solutions(lines: [Text], number: Int) {
  require number >= 1
  decreases number
  claim if is_sound_above(lines, number + 1) { has_first_lines_solutions(lines, number) }

  if number > 1 { sound_steps_keep_solutions(lines, number - 1) }
}

pub spec fn is_sound(lines: [Text], number: Int) -> Bool {
  if number == 1 { meaning(lines, 1) is not none } else { keeps_solutions(lines, number) == true }
}

pub spec fn is_faulty(lines: [Text], number: Int) -> Bool {
  is_wrong(lines, number) or is_unreadable(lines, number)
}

spec fn is_sound_above(lines: [Text], number: Int) -> Bool {
  every earlier in 1..number { is_sound(lines, earlier) }
}

spec fn is_wrong(lines: [Text], number: Int) -> Bool { keeps_solutions(lines, number) == false }

spec fn is_unreadable(lines: [Text], number: Int) -> Bool {
  1 <= number <= lines.size and meaning(lines, number) is none
}

// Returns none unless this line and the one above are equations in the same unknown.
spec fn keeps_solutions(lines: [Text], number: Int) -> Bool? {
  above = try meaning(lines, number - 1)
  line = try meaning(lines, number)
  if above.changes_letter_of(line) { none } else { above.is_equivalent_to(line) }
}

pub spec fn meaning(lines: [Text], number: Int) -> Meaning? {
  if 1 <= number <= lines.size { line_meaning(lines[number - 1]) } else { none }
}
