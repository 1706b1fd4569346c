// server --listen HOST:PORT [--data FOLDER]
//
// Tells a wool mill's cutter where to cut, from what its inspection table sees. Each connection is
// one table, and README.md has the protocol.

import cli
import net
import tasks
import server/listener
import ./shelf { Shelf }
import ./talk

data Options is cli.Cli {
  listen: net.Address,  // where inspection tables connect
  data: cli.File?,      // where named rolls are kept
}

// The exit code is 2 for a bad option, and 1 for any other failure.
fn main() {
  Options { listen: address, data } = cli.read<Options>("server")
  shelf: Shelf? = if data is some(folder) { Shelf.open(folder.path()) } else { none }
  has_listened = listener.serve(
    address.host,
    address.port,
    if shelf is none { talk.options } else { talk.saving_options },
    port => Console.line("listening on {address.line_with_port(port)}"),
    connection => talk.handle_connection(edit connection, shelf),
    talk.send_goodbye,
  )
  if not has_listened { tasks.quit(1) }
}
