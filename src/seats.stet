// Which connections each device may keep. One that has signed in holds a seat until it ends, or
// until its device needs that seat for a newer one.
must only panic explicitly  // A panic in the chart would end the server.

import tasks

const seats_per_device = 8
const seat_taken = tasks.Notify.new()

// Seats are numbered as they're taken, and each device's are listed from oldest to newest.
pub type Chart { held: Map<Text, List<Int>> = Map(), next_number: Int = 0 }
  claim every _, numbers in @held {
    numbers.size <= 8 and every number in numbers { number < @next_number }
  }

pub shared port Seating = Chart { add, release, holds }

pub fn Chart.new() -> Chart { Chart {} }

spec fn Chart.seats_of(self, device: Str) -> [Int] { @held.get(device) else [] }

fn Chart.add(edit self, device: Str) -> Int {
  spec before = (old self).seats_of(device)

  // The newcomer gets a seat of its own. Its device loses only its oldest, and only if it had
  // eight.
  claim not before.has(result)
  claim @seats_of(device) == (if before.size < 8 { before } else { before[1..] }) + [result]
  claim every other: Text {
    other == device or @seats_of(other) == (old self).seats_of(other)
  }

  number = @next_number
  @next_number += 1
  edit numbers = @held.get_or_insert(device, [])
  numbers.push(number)
  if numbers.size > seats_per_device { numbers.remove(0) }
  number
}

fn Chart.release(edit self, device: Str, number: Int) {
  claim @seats_of(device) == (old self).seats_of(device).filter(held => held != number)
  claim every other: Text {
    other == device or @seats_of(other) == (old self).seats_of(other)
  }

  if edit @held.get(device) is some(numbers) { numbers.retain(held => held != number) }
}

fn Chart.holds(self, device: Str, number: Int) -> Bool {
  claim result == @seats_of(device).has(number)

  @held.get(device) is some(numbers) and numbers.has(number)
}

// However its connection ends, even in a panic, a seat is given back.
pub unique type Seat { device: Text, number: Int } cleanup Seating.release(device, number)

pub fn take_seat(device: Str) -> Seat {
  seat = Seat { device, number: Seating.add(device) }
  seat_taken.derive_from_text(device).wake_all()
  seat
}

// Whether a newer connection has taken this seat's place.
pub fn Seat.is_lost(self) -> Bool { not Seating.holds(@device, @number) }

// Returns false if the task is canceled first.
pub fn Seat.wait_until_lost(self) -> Bool {
  seat_taken.derive_from_text(@device).wait_until(forever, () => @is_lost())
}
