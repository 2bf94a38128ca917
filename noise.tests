// Helpers for the tests in tests/pool/, which has a file for each subject.

with Pool = Reserve.new(256)

// Only this module can see inside the pool.
pub fn promised_bytes() -> Size { Pool.stock.shares.promised }
pub fn is_filled(ticket: Ticket) -> Bool { Pool.stock.is_filled(ticket) }
pub fn has_waiting() -> Bool { Pool.stock.shares.has_waiting() }
pub fn has_line(reader: Reader) -> Bool { Pool.stock.shares.has_line(reader) }
pub fn watcher_count() -> Size { Pool.lookout.watchers.size }

pub const sound: List<Health> = [Health { state: :healthy }]

pub fn zeros(count: Size) -> List<u8> { List.filled(count, u8(0)) }

pub fn full_reserve(capacity: Size) -> Reserve {
  var reserve = Reserve.new(capacity)
  reserve.deposit(zeros(capacity), [])
  reserve
}

pub fn has_no_duplicates(replies: [List<u8>]) -> Bool {
  var seen = Set<u64>()
  for bytes in replies {
    for at in 0..=bytes.size - 8 {
      if not seen.add(bytes.load_le64(at)) { return false }
    }
  }

  true
}

pub fn read_unless_outage(reader: Reader, count: Size, timeout: Duration = 1h) -> List<u8>
    fails ReadError {
  read(reader, count, timeout, fail_in_outage: true)
}

// Waits for more than it can get, and returns when an outage ended that.
pub fn time_of_outage(reader: Reader) -> MonotonicTime {
  expect read_unless_outage(reader, 1 << 40) fails :no_healthy_source
  Clock.monotonic()
}
