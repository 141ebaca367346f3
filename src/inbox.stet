// Takes lines from a connection without waiting for the rest of one that has only partly arrived,
// so that checks carry on while an enormous line comes in.
import tasks
import server/listener { Connection, EndReason }
import ./protocol { max_command_size }

// Only input and time end a wait, since no other task has news for a connection.
const never_woken = tasks.Notify.new()

// If the line was too long, `bytes` is just the start of it.
pub data Received { bytes: List<u8>, is_too_long: Bool }

// `:part` is input that doesn't give a command yet, or is the rest of one that was too long.
pub type Arrival = line(Received) | part | nothing

pub type Inbox { is_skipping: Bool = false }

pub fn Inbox.new() -> Inbox { Inbox {} }

// Reads once, and returns the next line if it's here. With `may_wait`, it first waits for some
// input.
pub fn Inbox.next(edit self, edit connection: Connection, may_wait: Bool) -> Arrival
    fails EndReason {
  timeout = if may_wait { connection.idle_timeout } else { 0s }
  if connection.wait_for_more_input_or(never_woken, timeout, () => false) is not :input {
    if may_wait { fail :idle }
    return :nothing
  }

  (line, rest) = connection.buffered().cut('\n')
  is_whole = rest is not none
  is_too_long = line.size > max_command_size
  if not is_whole and not is_too_long and not @is_skipping { return :part }

  arrival: Arrival = if @is_skipping {
    :part
  } else {
    :line(Received { bytes: line.strip_suffix("\r") else line, is_too_long })
  }

  connection.skip(if is_whole { line.size + 1 } else { line.size })
  @is_skipping = not is_whole
  arrival
}
