// A student's requests for workings, which are answered one at a time.
import ./lines { Line }
import ./news { News }
import ./stopwatch { Stopwatch }
import ./workings { Explainer, Working }

// `numbers` has the lines whose workings are due, in the order they were asked for. Only the first
// has an `explainer`, so the rest take little memory.
pub type Requests {
  pub readonly numbers: List<Int> = [],
  pub readonly explainer: Explainer? = none,
  pub readonly search_time: Stopwatch = Stopwatch(),
}

pub fn Requests.new() -> Requests { Requests {} }

// Whether each request is for one of these lines, and any search is about the first one's step.
pub spec fn Requests.are_about(self, lines: [Line]) -> Bool {
  (every number in @numbers { 1 <= number <= lines.size })
    and if @explainer is some(explainer) {
      @numbers.first() is some(number)
        and 1 < number <= lines.size
        and lines[number - 1].hint is :settled(:nothing_found)
        and explainer.above() == lines[number - 2].text
        and lines[number - 1].progress == :ended(:equation(explainer.written))
    } else {
      true
    }
}

pub spec fn Requests.is_in_trial(self) -> Bool {
  @explainer is some(explainer) and explainer.is_in_trial()
}

// Whether there's a search that's unfinished, and may go on.
pub spec fn Requests.has_time_left(self, time_limit: Duration) -> Bool {
  @explainer is not none and @search_time.elapsed < time_limit
}

// Requests for a line that's still awaiting its result share that.
pub fn Requests.add(edit self, number: Int) { @numbers.push_unique(number) }

// Removes any requests for lines `first` to `last`.
pub fn Requests.remove(edit self, first: Int, last: Int) {
  claim every number: Int {
    @numbers.has(number) == ((old @numbers).has(number) and not first <= number <= last)
  }

  // A search goes on only if its request does.
  claim @explainer is none
    or (@explainer == old @explainer and @numbers.first() == (old @numbers).first())

  if @numbers.first() is some(number) and first <= number <= last { @explainer = none }
  @numbers.retain(number => not first <= number <= last)
}

// Frees the memory of any slipped line that's being read.
pub fn Requests.set_aside(edit self) {
  if edit @explainer is some(explainer) { explainer.put_off_trial() }
}

// Gives the first request a turn. It's answered once its search has ended, or has run out of time.
pub fn Requests.answer_first(edit self, lines: [Line], time_limit: Duration) -> News? {
  number = try @numbers.first()
  if @explainer is none {
    @explainer = explainer_for(lines, number - 1)
    @search_time = Stopwatch()
  }

  var found: Working? = none
  if edit @explainer is some(explainer) {
    is_finished = @search_time.time_turn((edit effort) => explainer.advance(edit effort))
    if not is_finished and not @search_time.has_reached(time_limit) { return none }
    found = explainer.best_so_far()
  }

  @remove(number, number)
  :working(number, found)
}

// Only a wrong line that got no hint can have a working.
fn explainer_for(lines: [Line], at: Size) -> Explainer? {
  if lines[at].hint is not :settled(:nothing_found) { return none }
  :ended(:equation(start)) = lines[at - 1].progress else panic("a wrong line follows an equation")
  :ended(:equation(written)) = lines[at].progress else panic("a wrong line is an equation")
  Explainer(lines[at - 1].text, start, written)
}
