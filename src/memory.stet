// Decides whether there's enough memory, for reports, for parsing lines and for saving requests.
//
// Near its memory limit, the runtime stops a task that grows, and a connection whose task is
// stopped is reset. So large work is done in an isolated task, which can be stopped alone. Such
// work goes side by side while there's room, and one at a time when the server is full.
import runtime
import semaphore
import tasks
import server/config
import ./refusal { Refusal }

// The store syncs changes together if they wait at the same time.
pub const max_saves_at_once = 256

// Reports mustn't take this much of the memory, since a save needs some even while it waits.
const spare_bytes = max_saves_at_once * (32 << 10)

const small_task_bytes = 64 << 10  // The runtime allows a task this much when it stops larger ones.

// ## Keeping a report

pub fn has_room_for_report() -> Bool { fits(spare_bytes) }

// Long lines leave room for short reports, and wait for any work that may need all the memory. They
// reserve nothing, since a slow client mustn't hold up that work.
pub fn has_room_for_long_line(most_bytes: Size) -> Bool {
  if not fits(spare_bytes + most_bytes) { return false }
  wait_for_turn()
  free_bytes() >= spare_bytes
}

// This only counts long-lived data, such as open requests and patterns.
fn fits(bytes: Int) -> Bool { config.has_memory_for_growth(bytes) }

// Unlike `fits`, this counts what the connections hold. The runtime stops tasks from 75% on.
fn free_bytes() -> Int {
  limit = runtime.read(:memory_limit) else return Size.max_items()
  used = runtime.read(:memory) else return Size.max_items()
  limit / 100 * 70 - used
}

// ## Work that may not fit

// Does the work without waiting for room. Returns none if the memory runs out.
pub fn run_now<T: Copy + Owned, E: Copy>(
  most_bytes: Size,
  work: concurrent fn() -> T fails E,
) -> T? {
  if is_safe_in_this_task(most_bytes) { return work() }
  run_isolated(Size.max_items(), work)
}

// Does the work once it has a reservation. Returns none if the memory runs out.
pub fn run_in_turn<T: Copy + Owned, E: Copy>(
  most_bytes: Size,
  work: concurrent fn() -> T fails E,
) -> T? {
  _reservation = reserve(most_bytes) else fail Refusal.not_saved

  // Work usually needs far less than the most, so it's tried with whatever is free.
  run_isolated(free_bytes(), work)
}

// Connections take memory that nothing reserves, and it's only sampled, so this leaves a wide
// margin.
fn is_safe_in_this_task(bytes: Int) -> Bool {
  if bytes <= small_task_bytes { return true }
  limit = runtime.read(:memory_limit) else return true
  used = runtime.read(:memory) else return true
  used + Room.total() + bytes <= limit / 2
}

fn run_isolated<T: Copy + Owned, E: Copy>(limit: Int, work: concurrent fn() -> T fails E) -> T? {
  if limit <= 0 { return none }
  tasks.isolated(limits: tasks.Limits { memory: limit }, work) catch tasks.StopReport(report) {
    if report.reason is :memory { return none }
    fail Refusal.not_saved
  }
}

// ## Reservations

pub shared port Room = Reservations { total, reserve, release }

// Only the first in the queue waits for room, so that small work can't keep overtaking large work.
pub shared port Queue = semaphore.Semaphore

// The bytes that each reservation holds, by its number.
pub type Reservations { held: Map<u64, Size> = Map(), next: u64 = 0 }

pub unique type Reservation { number: u64 } cleanup Room.release(number)

const released = tasks.Notify.new()

pub fn Reservations.new() -> Reservations { Reservations {} }

// Waits until this many bytes fit beside those that are held, or none are held. Returns none if
// it's canceled first.
pub fn reserve(bytes: Size) -> Reservation? { reserve_when(bytes, total => fits(total)) }

// Waits for the work that's ahead in the queue, and until what's reserved fits.
fn wait_for_turn() { _turn = reserve(0) }

// A test has no memory limit, so it passes its own `has_room`.
fn reserve_when(bytes: Size, has_room: nonblocking fn(Int) -> Bool) -> Reservation? {
  next = semaphore.with_permit(Queue, () => released.wait_for_item(() => {
    held = Room.total()
    if held == 0 or has_room(held + bytes) { Room.reserve(bytes) } else { none }
  })) catch _ {
    return none
  }

  :ok(reservation) = take next else return none
  reservation
}

pub fn Reservations.total(self) -> Int { @held.values().sum() }

pub fn Reservations.reserve(edit self, bytes: Size) -> Reservation {
  claim never panics

  @next +%= 1
  @held[@next] = bytes
  Reservation { number: @next }
}

pub fn Reservations.release(edit self, number: u64) {
  claim never panics

  _ = @held.swap_remove(number)
  released.wake_all()
}
