// spotter --listen HOST:PORT --dialect postgres|mysql [--data DIR] [--quiet-for 30s]
//
// Collects reports of database statements, and finds the ones that a request repeats. README.md has
// the protocol.
import cli
import net
import semaphore
import system
import tasks
import server/listener
import server/saved_state
import ./collector
import ./memory { Queue, Reservations, Room }
import ./patterns { database }
import ./requests { OpenRequests, Requests }
import ./talk
import ./tokens { Dialect }

type QuietTime = Duration where 1s <= it <= 24h

data Options {
  listen: net.Address,         // where reporters and readers connect
  dialect: Dialect,            // the database that the statements were written for
  data: cli.File?,             // the folder that holds the patterns (data by default)
  quiet_for: QuietTime = 30s,  // a request with no report for this long has ended
}

Options is cli.Cli { dialect as "--dialect" }

// The exit code is 2 for a bad option, 3 if the data is in use, 4 if it's damaged, and 1 for any
// other failure.
fn main() {
  system.private_file_modes()  // so that this machine's other users can't read what it saves
  options = cli.read<Options>("spotter")
  folder: Path = options.data?.path() else "data"
  with saved_state.Store = database.open_in(folder, patterns.options),
      Requests = OpenRequests.new(),
      Room = Reservations.new(),
      Queue = semaphore.Semaphore.new(1) {
    database.upkeep().run(() => serve(options))
  }
}

fn serve(options: Options) {
  has_listened = listener.serve(
    options.listen.host,
    options.listen.port,
    talk.options,
    port => Console.line("listening on {options.listen.line_with_port(port)}"),
    connection => talk.handle_connection(edit connection, options.dialect, options.quiet_for),
    talk.send_goodbye,
    background: () => collector.watch_for_quiet_requests(options.quiet_for),
  )
  if not has_listened { tasks.quit(1) }
  collector.collect_all()
}
