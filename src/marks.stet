// The mark for a student's work, from their first line down to the one that they hand in.
import ./verdict { Verdict }

pub type Mark = undecided | solved | unfinished | wrong

// Whether the verdict is one that no amount of time would have changed into `start` or `right`.
pub spec fn finds_mistake(told: Verdict?) -> Bool {
  told is some(:wrong | :unreadable(_) | :unchecked(:letter_changed))
}

// Takes each line's verdict, if it has one yet.
pub fn mark_for(verdicts: [Verdict?], ends_in_answer: Bool) -> Mark {
  spec has_all = every told in verdicts { told is not none }
  spec is_sound = every told in verdicts { told is some(:start | :right) }
  claim (result is :solved) == (is_sound and ends_in_answer)
  claim (result is :unfinished) == (is_sound and not ends_in_answer)
  claim (result is :wrong) == (has_all and any told in verdicts { finds_mistake(told) })

  if verdicts.any(told => told is none) { return :undecided }
  if verdicts.all(told => told is some(:start | :right)) {
    return if ends_in_answer { :solved } else { :unfinished }
  }

  // Otherwise a check ran out of time, which is never what makes work wrong.
  has_mistake =
    verdicts.any(told => told is some(:wrong | :unreadable(_) | :unchecked(:letter_changed)))
  if has_mistake { :wrong } else { :undecided }
}
