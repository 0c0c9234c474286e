import semaphore

with Room = Reservations.new(), Queue = semaphore.Semaphore.new(1)

const more_than_fits = 1_001

// Holds a reservation for a second, and returns how long it had to wait for it.
fn hold(bytes: Size) -> Duration {
  asked = Clock.monotonic()
  _reservation =
    reserve_when(bytes, total => total < more_than_fits) else panic("nothing cancels it")
  waited = Clock.monotonic() - asked
  _ = tasks.sleep(1s)
  waited
}

test "requests go side by side if they fit, and otherwise one at a time" {
  expect tasks.map_index(3, _ => hold(100)) == [0s, 0s, 0s]
  expect tasks.map_index(3, _ => hold(more_than_fits)).sorted() == [0s, 1s, 2s]
  expect Room.total() == 0
}

test "a stream of small requests doesn't keep a large one waiting" {
  waits = tasks.map_index(20, number => {
    _ = tasks.sleep(400ms * number)
    hold(if number == 1 { more_than_fits } else { 100 })
  })

  expect waits[1] == 600ms
}
