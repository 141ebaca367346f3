// A server that checks a classroom's algebra, a line at a time. README.md has the protocol.
import cli
import net
import tasks
import server/listener
import ./talk

// Checks students' equation steps.
data Options is cli.Cli {
  listen: net.Address,        // where classroom apps connect
  time_limit: Duration = 2s,  // how much of the server's time one check may use
}

fn main() {
  Options { listen: address, time_limit } = cli.read<Options>("algebra-steps")
  has_listened = listener.serve(
    address.host,
    address.port,
    talk.options,
    port => Console.line("listening on {address.line_with_port(port)}"),
    connection => talk.serve_classroom(edit connection, time_limit),
    talk.send_goodbye,
  )
  if not has_listened { tasks.quit(1) }
}
