// Serves one connection. It owns its classroom, so connections share nothing.
import net
import tasks
import server/listener { Connection, EndReason }
import ./classroom { Classroom }
import ./inbox { Inbox, Received }
import ./protocol

pub const options: listener.Options = listener.Options {
  // A class may be quiet for a whole lesson, and its work ends with the connection.
  idle_timeout: 2h,
  read_timeout: 60s,
  shutdown_timeout: 4s,
  limits: tasks.Limits { cpu: :per_slice(10s), memory: 512 << 20 },
  // Classrooms last a lesson and give way after each turn, so a new one needn't wait in line.
  queues_new_callers: false,
  files_per_connection: 0,
  // A classroom that fills its quotas with wrong lines nears this.
  memory_per_connection: 200 << 20,
}

const busy_interval = 1s

// Alternates between commands and turns, so that neither can starve the other. Commands that are
// waiting get as much time as the last turn took, since a long turn is worth hundreds of them.
pub fn serve_classroom(edit connection: Connection, time_limit: Duration) fails EndReason {
  // It neither waits for a command nor hangs up while a student has something still to hear.
  claim before Inbox.next(may_wait: waits) { not waits or last Classroom.has_work returned false }
  claim if succeeds { last Classroom.has_work returned false }

  var room = Classroom(), input = Inbox(), next_turn = Clock.monotonic()
  loop {
    connection.mark_idle()
    arrival = input.next(edit connection, may_wait: not room.has_work()) catch :closed { break }
    if arrival is :line(line) { connection.send("{answer(edit room, line)}\n") }
    if arrival is :nothing or Clock.monotonic() >= next_turn {
      taken = give_turn(edit connection, edit room, time_limit)
      next_turn = Clock.monotonic() + taken
    }
  }

  finish_work(edit connection, edit room, time_limit)
}

// The app has stopped sending. It may still be waiting for results, or it may have gone, and only
// writing to it can tell which. If it has gone, the first `busy` draws a reset and the next fails.
fn finish_work(edit connection: Connection, edit room: Classroom, time_limit: Duration)
    fails EndReason {
  var next_busy = Clock.monotonic() + busy_interval
  while room.has_work() {
    if Clock.monotonic() >= next_busy {
      connection.send("{protocol.busy}\n")
      connection.flush()
      next_busy = Clock.monotonic() + busy_interval
    }

    _ = give_turn(edit connection, edit room, time_limit)
  }
}

// Returns how long the turn took.
fn give_turn(edit connection: Connection, edit room: Classroom, time_limit: Duration) -> Duration
    fails EndReason {
  // What a turn finds out is sent.
  claim after Classroom.take_turn returned some(notice) {
    Connection.send(_, "{protocol.announce(notice)}\n") called
  }

  started = Clock.monotonic()
  told = room.take_turn(time_limit)
  taken = Clock.monotonic() - started
  if told is some(notice) { connection.send("{protocol.announce(notice)}\n") }
  connection.flush()
  connection.mark_idle()

  // Other classrooms have their turns here.
  if not tasks.yield_now() or listener.is_draining() { fail :draining }
  taken
}

// A bad command doesn't close the connection, since that would lose everyone's work.
fn answer(edit room: Classroom, line: Received) -> Text {
  command = protocol.parse_command(line.bytes) else return protocol.bad_command
  if line.is_too_long { return protocol.refused(command, :line_too_long) }

  {
    match command.action {
      :write(text) => room.write(command.student, command.number, text)
      :erase => room.erase(command.student, command.number)
      :explain => room.explain(command.student, command.number)
      :mark => return protocol.marked(command, room.mark(command.student, command.number))
    }
  } catch refusal {
    return protocol.refused(command, refusal)
  }

  protocol.accepted(command)
}

pub fn send_goodbye(socket: net.Conn, reason: EndReason) {
  if protocol.goodbye(reason) is some(line) { _ = Net.write(socket, "{line}\n") }
}
