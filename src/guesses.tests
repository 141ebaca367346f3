// These let the tests of a search see how far its guesser gets in a turn.

pub fn queue_guess(edit guesser: Guesser, guess: Guess) { guesser.guesses.push_back(guess) }

pub fn count_queued(guesser: Guesser) -> Int { guesser.guesses.size }

pub fn has_no_guess(guesser: Guesser) -> Bool {
  guesser.guesses.is_empty() and guesser.trial is none
}
