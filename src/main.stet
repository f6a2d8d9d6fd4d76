// chillers --listen HOST:PORT
//
// Plans a cooling plant's chillers and cold water tank. A client sends a day as a line of JSON, and
// is sent better and better plans until its deadline. README.md describes the protocol.

import cli
import net
import tasks
import server/listener
import ./leftovers
import ./talk

data Options is cli.Cli {
  listen: net.Address,  // where clients connect
}

// The exit code is 2 for a bad option, and 1 for any other failure.
fn main() {
  Options { listen: address } = cli.read<Options>("chillers")
  has_listened = listener.serve(
    address.host,
    address.port,
    talk.options,
    port => Console.line("listening on {address.line_with_port(port)}"),
    connection => talk.handle_connection(edit connection),
    talk.send_goodbye,
    background: leftovers.free_gradually,
  )
  if not has_listened { tasks.quit(1) }
}
