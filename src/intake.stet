// Reads each line and parses it, or refuses it if there's no memory for that.
//
// Near its memory limit, the runtime stops a task that grows, and a connection whose task is
// stopped is reset. So that task only holds a short line. Anything larger is either counted before
// it's kept, or is made in an isolated task, which can be stopped alone.
import cores
import runtime
import tasks
import server/config
import server/listener
import ./collector { spare_bytes }
import ./protocol { Command }
import ./refusal { Refusal }
import ./room { Room }
import ./tokens { Dialect }

const max_line_size = 1 << 20
const piece_size = 16 << 10

// The most that parsing needs for each byte of a line, when each is a token or opens a bracket.
const bytes_per_byte = 256

const small_task_bytes = 64 << 10  // The runtime allows a task this much when it stops larger ones.

// Frozen data is counted as long-lived, like the open requests, by all that asks whether there's
// room.
type Piece = Frozen<List<u8>>

pub fn read_command(edit connection: listener.Connection, dialect: Dialect) -> Command {
  line = connection.read_line(piece_size) catch :too_long {
    // No other command is this long, so one that isn't parsed may be another protocol's.
    no_room = if protocol.is_report(connection.buffered()) { Refusal.full } else { Refusal.unknown }
    pieces = read_pieces(edit connection) else fail no_room
    return parse_pieces(pieces, dialect) else fail no_room
  }

  if is_safe_in_this_task(bytes_per_byte * line.size) { return protocol.parse(line, dialect) }
  unless_memory_runs_out(Size.max_items(), () => protocol.parse(line, dialect))
    else fail Refusal.full
}

// Connections take memory that nothing reserves, and it's only sampled, so this leaves a wide
// margin.
fn is_safe_in_this_task(bytes: Int) -> Bool {
  if bytes <= small_task_bytes { return true }
  limit = runtime.read(:memory_limit) else return true
  used = runtime.read(:memory) else return true
  used + Room.total() + bytes <= limit / 2
}

fn fits(bytes: Int) -> Bool { config.has_memory_for_growth(bytes) }

// Reads to the end of the line, and returns none if there's no room to keep it.
fn read_pieces(edit connection: listener.Connection) -> List<Piece>? {
  var pieces: List<Piece>? = [], size = 0
  loop {
    var is_last = true
    piece = connection.read_line(piece_size) catch :too_long {
      is_last = false
      connection.read_exact(piece_size)
    }

    size += piece.size
    if size > max_line_size {
      if not is_last { connection.skip_line() }
      fail Refusal.too_long
    }

    if edit pieces is some(kept) and has_room_for_piece() {
      kept.push(Frozen.of(piece))
    } else {
      pieces = none
    }

    if is_last { return pieces }
  }
}

// Long lines leave room for short reports, and wait for any work that may need all the memory. The
// reservation isn't kept, since a slow client mustn't hold up that work.
fn has_room_for_piece() -> Bool {
  if not fits(spare_bytes + max_line_size) { return false }
  _turn = room.wait_for(0, bytes => fits(bytes))
  free_bytes() >= spare_bytes
}

// A long line is parsed on another thread, so that it doesn't hold up the other clients.
fn parse_pieces(pieces: [Piece], dialect: Dialect) -> Command? {
  most = bytes_per_byte * piece_size * pieces.size
  _reservation = room.wait_for(most, bytes => fits(bytes)) else fail Refusal.not_saved

  // Most lines need far less than the most, so one is tried with whatever is free.
  unless_memory_runs_out(free_bytes(), () => {
    cores.compute(() => protocol.parse(join(pieces), dialect)) else fail Refusal.not_saved
  })
}

fn join(pieces: [Piece]) -> List<u8> {
  var line = List<u8>()
  for piece in pieces { line.extend(piece.value) }
  line
}

// Unlike `fits`, this counts what the connections hold. The runtime stops tasks from 75% on.
fn free_bytes() -> Int {
  limit = runtime.read(:memory_limit) else return Size.max_items()
  used = runtime.read(:memory) else return Size.max_items()
  limit / 100 * 70 - used
}

fn unless_memory_runs_out<E: Copy>(
  limit: Int,
  parse: concurrent fn() -> Command fails E,
) -> Command? {
  if limit <= 0 { return none }
  tasks.isolated(limits: tasks.Limits { memory: limit }, parse) catch tasks.StopReport(report) {
    if report.reason is :memory { return none }
    fail Refusal.not_saved
  }
}
