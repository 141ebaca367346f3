// What a turn finds out, to be told to the student. Lines are numbered from 1.
import ./hints { Outcome }
import ./verdict { FirstFault, Verdict }
import ./workings { Working }

pub type News =
  | verdict(number: Int, verdict: Verdict)
  | hint(number: Int, outcome: Outcome)
  | working(number: Int, found: Working?)
  | first_fault(FirstFault)

// What a piece of news is about.
pub spec type Topic = verdict(Int) | hint(Int) | working(Int) | first_fault

pub spec fn News.topic(self) -> Topic {
  match self {
    :verdict(number, _) => :verdict(number)
    :hint(number, _) => :hint(number)
    :working(number, _) => :working(number)
    :first_fault(_) => :first_fault
  }
}
