// Reads each line and parses it, or refuses it if there's no memory for that.
//
// A connection's own task only holds a short line. Anything larger is either counted before it's
// kept, or is made where running out of memory can't reset the connection (memory.stet).
import cores
import server/listener
import ./memory
import ./protocol { Command }
import ./refusal { Refusal }
import ./tokens { Dialect }

const max_line_size = 1 << 20
const piece_size = 16 << 10

// The most that parsing needs for each byte of a line, when each is a token or opens a bracket.
const bytes_per_byte = 256

// Frozen data is counted as long-lived, like the open requests, by all that asks whether there's
// room.
type Piece = Frozen<List<u8>>

pub fn read_command(edit connection: listener.Connection, dialect: Dialect) -> Command {
  line = connection.read_line(piece_size) catch :too_long {
    // No other command is this long, so one that isn't parsed may be another protocol's.
    no_room = if protocol.is_report(connection.buffered()) { Refusal.full } else { Refusal.unknown }
    pieces = read_pieces(edit connection) else fail no_room
    return parse_pieces(pieces, dialect) else fail no_room
  }

  memory.run_now(bytes_per_byte * line.size, () => protocol.parse(line, dialect))
    else fail Refusal.full
}

// Reads to the end of the line, and returns none if there's no room to keep it.
fn read_pieces(edit connection: listener.Connection) -> List<Piece>? {
  var pieces: List<Piece>? = [], size = 0
  loop {
    var is_last = true
    piece = connection.read_line(piece_size) catch :too_long {
      is_last = false
      connection.read_exact(piece_size)
    }

    size += piece.size
    if size > max_line_size {
      if not is_last { connection.skip_line() }
      fail Refusal.too_long
    }

    if edit pieces is some(kept) and memory.has_room_for_long_line(max_line_size) {
      kept.push(Frozen.of(piece))
    } else {
      pieces = none
    }

    if is_last { return pieces }
  }
}

// A long line is parsed on another thread, so that it doesn't hold up the other clients.
fn parse_pieces(pieces: [Piece], dialect: Dialect) -> Command? {
  memory.run_in_turn(bytes_per_byte * piece_size * pieces.size, () => {
    cores.compute(() => protocol.parse(join(pieces), dialect)) else fail Refusal.not_saved
  })
}

fn join(pieces: [Piece]) -> List<u8> {
  var line = List<u8>()
  for piece in pieces { line.extend(piece.value) }
  line
}
