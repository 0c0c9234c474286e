// Handles one connection: it reads each line, runs its command, and sends the reply.
import json
import net
import tasks
import server/listener
import server/rules
import server/saved_state
import ./collector
import ./intake
import ./listing
import ./memory
import ./patterns { database }
import ./protocol
import ./refusal { Refusal }
import ./requests { Requests }
import ./shapes { Unreadable }
import ./tokens { Dialect }

// A reporter may be quiet for hours, so it only loses its connection if another needs the place.
pub const options: listener.Options = listener.Options {
  idle_timeout: forever,
  read_timeout: 30s,
  evict_when_full: :any_idle,
  shutdown_timeout: 4s,
}

pub fn handle_connection(
  edit connection: listener.Connection,
  dialect: Dialect,
  quiet_for: Duration,
) {
  loop {
    connection.mark_idle()  // A shutdown doesn't wait for a connection that is between commands.
    reply = run(intake.read_command(edit connection, dialect), quiet_for) catch failure {
      match failure {
        // The client may be speaking another protocol, so its later lines mustn't run as commands.
        Refusal(:unknown) => return connection.send(error_line(:unknown))
        Refusal(reason) => error_line(reason)
        Unreadable(why) => unreadable_line(why)
        listener.EndReason(reason) => fail reason
      }
    }

    connection.send(reply)
  }
}

fn run(command: protocol.Command, quiet_for: Duration) -> Text {
  claim if succeeds and command is :clear | :clear_site(_) {
    saved_state.Database.change returned _
  }

  match command {
    :query(id, statement) => {
      if not memory.has_room_for_report() { fail Refusal.full }
      now = Clock.monotonic()
      if Requests.add(id, statement, now, quiet_since: now - quiet_for) is some(earlier) {
        tasks.uncanceled(forever, () => collector.collect_quiet(id, earlier))
      }

      "OK\n"
    }
    :end(id) => {
      // The request will no longer be open, so a shutdown has to let it be saved.
      count = tasks.uncanceled(forever, () => collector.collect_ended(id))
      "OK {count}\n"
    }
    :top(count, skip, only) => listing.write(database.state().ranking(count, skip, only), skip)
    :sites(count, skip) => listing.write_sites(database.state().site_ranking(count, skip), skip)
    :clear => {
      database.change(rules.no_caller(), (state, _) => state.clear()) catch e {
        Log.line("can't clear the patterns: {e}")
        fail Refusal.not_saved
      }

      "OK\n"
    }
    :clear_site(site) => {
      count = database.change(rules.no_caller(), (state, _) => state.clear_site(site)) catch e {
        Log.line("can't clear a site's patterns: {e}")
        fail Refusal.not_saved
      }

      "OK {count}\n"
    }
  }
}

// A client reads one line for each refusal, so a second would be taken for its next reply.
spec fn is_one_line(reply: [u8]) -> Bool {
  reply is [.., '\n'] and has_no_controls(reply[..reply.size - 1])
}

spec fn has_no_controls(text: [u8]) -> Bool {
  every byte in text { byte >= ' ' and byte != 127 }
}

fn error_line(reason: Refusal) -> Text {
  claim is_one_line(result.bytes)

  "ERR {reason.name}: {reason.explanation}\n"
}

fn unreadable_line(why: Unreadable) -> Text {
  claim is_one_line(result.bytes)

  if why.flaw is :empty { return "ERR unreadable: {why.flaw.words}\n" }
  "ERR unreadable: {why.flaw.words}; begins {quote_safely(why.beginning)}\n"
}

// JSON itself only escapes the first 32 of the characters that can control a terminal.
fn quote_safely(text: Str) -> Text {
  claim has_no_controls(result.bytes)

  var quoted = ""
  for char in json.quote(text).chars {
    invariant has_no_controls(quoted.bytes)

    code = Int(char)
    if not char.is_unsafe_to_print() {
      quoted.push_char(char)
    } else if code < 0x10000 {
      quoted.add("\\u{code.hex(4)}")
    } else {
      offset = code - 0x10000  // It's written as a surrogate pair.
      quoted.add("\\u{(0xd800 + offset / 0x400).hex(4)}\\u{(0xdc00 + offset % 0x400).hex(4)}")
    }
  }

  quoted
}

pub fn send_goodbye(socket: net.Conn, reason: listener.EndReason) {
  if reason is :full { _ = Net.write(socket, error_line(:full)) }
}
