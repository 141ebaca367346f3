// The mark for a student's work, from their first line down to the one that they hand in.
import ./verdict { Verdict }

pub type Mark = undecided | solved | unfinished | wrong

// Takes each line's verdict, if it has one yet.
pub fn mark_for(verdicts: [Verdict?], ends_in_answer: Bool) -> Mark {
  if verdicts.any(told => told is none) { return :undecided }
  if verdicts.all(told => told is some(:start | :right)) {
    return if ends_in_answer { :solved } else { :unfinished }
  }

  // Otherwise a check ran out of time, which is never what makes work wrong.
  has_mistake =
    verdicts.any(told => told is some(:wrong | :unreadable(_) | :unchecked(:letter_changed)))
  if has_mistake { :wrong } else { :undecided }
}
