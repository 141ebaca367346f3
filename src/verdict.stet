// What a student is told about a line.
import ./equation { Equation, have_same_solutions }
import ./reader { Problem }

// How the reading of a line ended.
pub type Reading = equation(Equation) | unreadable(Problem) | out_of_time

pub type Verdict = start | right | wrong | unreadable(Problem) | timeout | unchecked(Obstacle)

// Why an equation can't be compared with the line above.
pub table Obstacle | message: Str {
  above_unread     | "the line above couldn't be read"
  letter_changed   | "the line above has a different unknown"
}

pub fn judge_first(line: Reading) -> Verdict {
  claim result is not (:right | :wrong)

  match line {
    :equation(_) => :start
    :unreadable(problem) => :unreadable(problem)
    :out_of_time => :timeout
  }
}

pub fn judge_step(above: Reading, line: Reading) -> Verdict {
  // Only the solutions count, and not the method.
  claim if above is :equation(before)
      and line is :equation(after)
      and before.agrees_on_letter(after) {
    is_sound = before.meaning().is_equivalent_to(after.meaning())
    result == if is_sound { Verdict.right } else { Verdict.wrong }
  }

  // Nobody is marked on a line that wasn't read to its end, or on a comparison with one.
  claim if result is :right | :wrong { above is :equation(_) and line is :equation(_) }
  claim if line is :out_of_time { result is :timeout }

  :equation(after) = line else return judge_first(line)
  :equation(before) = above else return :unchecked(:above_unread)
  if not before.agrees_on_letter(after) { return :unchecked(:letter_changed) }
  if have_same_solutions(before, after) { :right } else { :wrong }
}

// `unknown` names a line that couldn't be checked, and so may or may not be the first fault.
pub type FirstFault = no_fault | at(Int) | unknown(Int)

// Takes each line's verdict, if it has one yet. Returns none if the answer has to wait for one.
pub fn first_fault(verdicts: [Verdict?]) -> FirstFault? {
  claim (result == :no_fault) == verdicts.all(told => told is some(:start | :right))
  claim if result is some(:at(number) | :unknown(number)) {
    1 <= number <= verdicts.size
      and verdicts[..number - 1].all(told => told is some(:start | :right))
      and (result is some(:at(_))) == (verdicts[number - 1] is some(:wrong | :unreadable(_)))
  }

  claim if result is none { verdicts.any(told => told is none) }

  for at, told in verdicts {
    match try told {
      :start | :right => {}
      :wrong | :unreadable(_) => return :at(at + 1)
      :timeout | :unchecked(_) => return :unknown(at + 1)
    }
  }

  :no_fault
}

expect first_fault([]) == :no_fault
expect first_fault([:start, :wrong, :wrong, none]) == :at(2)
expect first_fault([:start, none, :wrong]) is none
expect first_fault([:start, :timeout, :unchecked(:above_unread), :wrong]) == :unknown(2)
