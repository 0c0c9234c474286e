// Shares out the memory for examining and saving requests that have ended. They go side by side
// while there's room, and one at a time when the server is full, which frees memory as they go.
import semaphore
import tasks

pub shared port Room = Reservations { total, reserve, release }

// Only the first in line waits for room, so that small requests can't keep overtaking a large one.
pub shared port Line = semaphore.Semaphore

// The bytes that each reservation holds, by its number.
pub type Reservations { held: Map<u64, Size> = Map(), next: u64 = 0 }

pub unique type Reservation { number: u64 } cleanup Room.release(number)

const released = tasks.Notify.new()

pub fn Reservations.new() -> Reservations { Reservations {} }

// Waits until this many bytes fit beside those that are held, or none are held. Returns none if
// it's canceled first.
pub fn wait_for(bytes: Size, fits: nonblocking fn(Int) -> Bool) -> Reservation? {
  next = semaphore.with_permit(Line, () => released.wait_for_item(() => {
    held = Room.total()
    if held == 0 or fits(held + bytes) { Room.reserve(bytes) } else { none }
  })) catch _ {
    return none
  }

  :ok(reservation) = take next else return none
  reservation
}

pub fn Reservations.total(self) -> Int { @held.values().sum() }

pub fn Reservations.reserve(edit self, bytes: Size) -> Reservation {
  claim never panics

  @next +%= 1
  @held[@next] = bytes
  Reservation { number: @next }
}

pub fn Reservations.release(edit self, number: u64) {
  claim never panics

  _ = @held.swap_remove(number)
  released.wake_all()
}
