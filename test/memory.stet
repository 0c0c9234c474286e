// Fills the built server's memory with open requests, and checks that each one that it took is
// saved when it ends.
import tasks
import ./client { exchange, query, start, stop }

const limit: Setting = "40M"

// More than fit at once. Without a limit, filling might go on as fast as requests go quiet.
const max_requests = 400

// What takes up a request's memory. With `long_drivers`, its findings are far larger than it is.
type Bulk = long_shapes | long_drivers | many_runs
type Ending = shutdown | quiet_time | ends_at_once

fn main() {
  var losses = List<Text>()
  for bulk in Bulk.all {
    for ending in Ending.all {
      (taken, saved) = fill_and_end(bulk, ending)
      if saved != taken { losses.push("{bulk.name} {ending.name}: {saved} of {taken}") }
    }
  }

  if not losses.is_empty() { panic("only some requests were saved: {losses.join(", ")}") }
}

// Returns how many requests the server took, and how many it saved.
fn fill_and_end(bulk: Bulk, ending: Ending) -> (Int, Int) {
  folder = "{bulk.name}-{ending.name}"
  server = start(limit, folder, if ending is :quiet_time { "2s" } else { "1h" })
  taken = fill(bulk)
  match ending {
    :shutdown => {}
    :quiet_time => _ = tasks.sleep(3s)
    :ends_at_once => _ = tasks.map_index(taken, request => {
      _ = exchange(["END r{request}"]) catch _ { return }  // The count shows what was lost.
    })
  }

  stop(server)
  restarted = start(limit, folder)
  saved = saved_requests()
  stop(restarted)
  (taken, saved)
}

// Reports requests until the server is full, and returns how many it took in whole. Each ends with
// three slow commits, so the costliest pattern counts them.
fn fill(bulk: Bulk) -> Int {
  for request in 0..max_requests {
    commits = List.filled(3, query("r{request}", 1, "commit", micros: 1_000_000))
    replies = exchange(reports(request, bulk) + commits)
    if replies.last_items(3).any(reply => reply != "OK") { return request }
  }

  max_requests
}

fn reports(request: Int, bulk: Bulk) -> List<Text> {
  id = "r{request}"
  padding = "a".repeat(4_000)
  match bulk {
    :long_shapes =>
      List.filled_by(60, index => query(id, 1, "table t{request}_{index / 3}{padding}", micros: 1))
    :long_drivers => [query(id, 3, "table d{padding}", micros: 1)]
      + List.filled_by(300, index => query(id, 1, "table t{index % 100}", micros: 1))
      + List.filled_by(20, index => query(id, 1, "table u{index}{padding}", micros: 1))
    :many_runs => List.filled(4_100, query(id, 1, "begin", micros: 1))
  }
}

fn saved_requests() -> Int {
  headline = exchange(["TOP 1"]).get(1) else return 0
  headline.words().filter_map(word => word.strip_prefix("requests=")?.to_int()).first()
    else panic("bad listing")
}
