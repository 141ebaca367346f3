// What a turn finds out, to be told to the student. Lines are numbered from 1.
import ./hints
import ./verdict
import ./workings

pub type News =
  | verdict(number: Int, verdict: verdict.Verdict)
  | hint(number: Int, outcome: hints.Outcome)
  | working(number: Int, found: workings.Working?)
  | first_fault(verdict.FirstFault)

// What a piece of news is about.
pub spec type Topic = verdict(Int) | hint(Int) | working(Int) | first_fault

pub spec fn News.topic(self) -> Topic {
  match self {
    :verdict(number, _) => :verdict(number)
    :hint(number, _) => :hint(number)
    :working(number, _) => :working(number)
    :first_fault(_) => :first_fault
  }
}
