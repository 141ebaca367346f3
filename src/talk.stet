// Serves one connection. It owns its classroom, so connections share nothing.
import net
import tasks
import server/listener { Connection, EndReason }
import ./classroom { Classroom }
import ./protocol

pub const options: listener.Options = listener.Options {
  // A class may be quiet for a whole lesson, and its work ends with the connection.
  idle_timeout: 2h,
  read_timeout: 60s,
  shutdown_timeout: 4s,
  limits: tasks.Limits { cpu: :per_slice(10s), memory: 256 << 20 },
  files_per_connection: 0,
  memory_per_connection: 64 << 20,
}

pub fn serve_classroom(edit connection: Connection) {
  var room = Classroom()
  loop {
    connection.mark_idle()
    line = connection.read_line(protocol.max_command_size)
    connection.send("{answer(edit room, line)}\n")
  }
}

// A bad command doesn't close the connection, since that would lose everyone's work.
fn answer(edit room: Classroom, line: [u8]) -> Text {
  command = protocol.parse_command(line) else return protocol.bad_command
  {
    match command.action {
      :write(text) => room.write(command.student, command.number, text)
      :erase => room.erase(command.student, command.number)
    }
  } catch refusal {
    return protocol.refused(command, refusal)
  }

  protocol.accepted(command)
}

pub fn send_goodbye(socket: net.Conn, reason: EndReason) {
  match reason {
    :full => _ = Net.write(socket, "bye full\n")
    :idle => _ = Net.write(socket, "bye idle\n")
    :draining => _ = Net.write(socket, "bye shutdown\n")
    :too_long | :stopped(_) | :closed | :aborted => {}
  }
}
