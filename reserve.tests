import sim

fn counting(from: Int, count: Size) -> List<u8> { List.filled_by(count, i => u8(from + i)) }

fn bytes_of(answer: Answer) -> List<u8>? {
  if answer is :filled(bytes) { bytes } else { none }
}

fn Reserve.take_now(edit self, reader: Reader, count: Size) -> List<u8>? {
  bytes_of(@take_available(reader, count, fail_in_outage: false))
}

// Unlike `finish`, this leaves a request waiting if it isn't filled.
fn Reserve.collect(edit self, ticket: Ticket) -> List<u8>? { @stock.collect(ticket) }

test "an empty reserve gives nothing but an empty read" {
  var reserve = Reserve.new(8)
  expect reserve.take_now(0, 1) is none
  expect reserve.take_now(0, 0) == some([])
}

test "spare bytes are kept up to the capacity, and given whole or not at all" {
  var reserve = Reserve.new(8)
  reserve.deposit(counting(1, 20), [])
  expect reserve.is_full() and reserve.status().available == 8
  expect reserve.take_now(0, 9) is none
  expect reserve.take_now(0, 4) == counting(5, 4)
  expect not reserve.is_full() and not reserve.is_low()
  expect reserve.take_now(0, 1) == counting(4, 1)
  expect reserve.is_low()
}

test "a request may exceed the capacity, and nobody takes what was dealt to it" {
  var reserve = Reserve.new(each(0, 4))
  ticket = reserve.request(1, 30)
  reserve.deposit(counting(0, 29), [])
  expect reserve.is_low() and not reserve.is_full()
  expect reserve.take_now(0, 1) is none and reserve.collect(ticket) is none
  reserve.deposit([29], [])
  expect reserve.collect(ticket) == counting(0, 30)
  expect reserve.collect(ticket) is none
}

test "a request that gives up leaves its bytes to the others" {
  var reserve = Reserve.new(100)
  large = reserve.request(1, 50)
  reserve.deposit(counting(0, 10), [])
  small = reserve.request(2, 6)
  expect not reserve.stock.is_filled(small)
  reserve.withdraw(large)
  expect reserve.collect(small) == counting(4, 6)
  expect reserve.status().available == 4
}

// A deposit only allocates the room that the list lacks. So this allows the list spare room for
// four times the capacity.
fn has_given_memory_back(edit reserve: Reserve) -> Bool {
  bytes = List.filled(8 * reserve.stock.capacity, u8(0))
  sim.bytes_allocated(() => reserve.deposit(bytes, [])) >= bytes.size / 2
}

test "the reserve gives its memory back after one large request, or a crowd of small ones" {
  var reserve = Reserve.new(1000)
  readers = each(1, 100)
  tickets = List.filled_by(readers, reader => reserve.request(reader, 100_000 / readers))
  reserve.deposit(List.filled(100_000, u8(0)), [])
  for ticket in tickets { expect reserve.collect(ticket) is not none }
  expect has_given_memory_back(edit reserve)
}

type Amount = Int where 1 <= it <= 20
type Step = deposit(Amount) | take_now(Amount) | request(Bool, Amount) | collect(u8) | withdraw(u8)

// Each deposited byte has its own value, so a padded or repeated one can be recognized.
test "each byte is given out at most once, and none is lost while there's room" (
  steps: List<Step>,
) {
  var reserve = Reserve.new(256), tickets = List<Ticket>(), given = List<u8>(), deposited = 0
  for step in steps {
    spare = reserve.status().available
    match step {
      :deposit(count) => if deposited + count <= 256 {
        reserve.deposit(counting(deposited, count), [])
        deposited += count
      }
      :take_now(count) => given.append(reserve.take_now(0, count) else [])
      :request(reader, count) => tickets.push(reserve.request(Int(reader), count))
      :collect(choice) => if not tickets.is_empty() {
        given.append(reserve.collect(tickets[Int(choice) % tickets.size]) else [])
      }
      :withdraw(choice) => if not tickets.is_empty() {
        reserve.withdraw(tickets[Int(choice) % tickets.size])
      }
    }

    // The spare bytes only grow once nobody waits.
    expect not (reserve.stock.shares.has_waiting() and reserve.status().available > spare)
  }

  for ticket in tickets { reserve.withdraw(ticket) }
  given.append(reserve.take_now(0, deposited - given.size) else [])
  expect given.sorted() == counting(0, deposited)
}

// Each request is for some hundreds of bytes, and its reader either collects it or gives up.
test "the reserve gives its memory back, however its requests end" (
  requests: List<(Amount, Bool)>,
  percent_filled: u8,
) {
  var reserve = Reserve.new(500), tickets = List<Ticket>()
  for reader, (amount, _) in requests { tickets.push(reserve.request(reader, 100 * amount)) }
  wanted = tickets.sum(ticket => ticket.count)
  reserve.deposit(List.filled(wanted * Int(percent_filled) / 100, u8(0)), [])
  for reader, (_, collects) in requests {
    if collects { _ = reserve.collect(tickets[reader]) }
    reserve.withdraw(tickets[reader])
  }

  expect has_given_memory_back(edit reserve)
}

// A slow model of the rules in NOTES.md. It deals single bytes round a queue of readers, and looks
// through every request for one that the spare bytes complete.
type Wish {
  reader: Int,
  count: Int,
  granted: Int = 0,
  is_open: Bool = true,
  is_old: Bool = false,
  fail_in_outage: Bool,
  has_met_outage: Bool,
}

type Model {
  capacity: Int,
  spare: Int = 0,
  wishes: List<Wish> = [],
  queue: List<Int> = [],
  is_outage: Bool = true,
}

fn Model.show(edit self, is_healthy: Bool) {
  @is_outage = not is_healthy
  for edit wish in @wishes { wish.has_met_outage = wish.has_met_outage or not is_healthy }
}

fn Model.oldest_waiting(self, reader: Int) -> Int? {
  @wishes.find_where(wish => wish.reader == reader and wish.is_open and wish.granted < wish.count)
}

fn Model.read_now(edit self, reader: Int, count: Int) -> Bool {
  if count > @spare or (count > 0 and @oldest_waiting(reader) is not none) { return false }
  @spare -= count
  true
}

fn Model.request(edit self, reader: Int, count: Int, fail_in_outage: Bool) {
  granted = if @read_now(reader, count) { count } else { 0 }
  @wishes.push(Wish { reader, count, granted, fail_in_outage, has_met_outage: @is_outage })
  if granted == 0 { @queue.push_unique(reader) }
}

// Returns how many bytes the reader gets, unless it gives up.
fn Model.finish(edit self, at: Int) -> Int? {
  if @wishes[at].granted < @wishes[at].count {
    @withdraw(at)
    return none
  }

  @wishes[at].is_open = false
  replace(edit @wishes[at].granted, 0)
}

fn Model.withdraw(edit self, at: Int) {
  @wishes[at].is_open = false
  granted = replace(edit @wishes[at].granted, 0)
  @add(if @wishes[at].is_old { 0 } else { granted })
}

fn Model.flush(edit self) -> Int {
  var discarded = replace(edit @spare, 0)
  for edit wish in @wishes {
    wish.is_old = wish.granted == wish.count
    if not wish.is_old { discarded += replace(edit wish.granted, 0) }
  }

  discarded
}

fn Model.add(edit self, count: Int) {
  @drop_served()
  for _ in 0..count {
    if @queue.first() is some(reader) {
      at = @oldest_waiting(reader) else panic("only readers who want more are queued")
      @wishes[at].granted += 1
      @queue.push(@queue.remove(0))
      @drop_served()
    } else if @spare < @capacity {
      @spare += 1
    }
  }

  while @first_completable() is some(at) {
    @spare -= @wishes[at].count - @wishes[at].granted
    @wishes[at].granted = @wishes[at].count
  }

  @drop_served()
}

fn Model.first_completable(self) -> Int? {
  for at, wish in @wishes {
    if @oldest_waiting(wish.reader) == at and wish.count - wish.granted <= @spare { return at }
  }

  none
}

fn Model.drop_served(edit self) {
  @queue = @queue.filter(reader => @oldest_waiting(reader) is not none)
}

type Member = Int where 0 <= it < 4

// Reads that can't wait are small, and requests are often too large for the spare bytes.
type Small = Int where 0 <= it <= 6
type Large = Int where 1 <= it <= 50

type Event =
  | deposit(Amount, Bool)          // It says whether a source is healthy.
  | read_now(Member, Small, Bool)  // These two say whether to fail in an outage.
  | request(Member, Large, Bool)
  | finish(u8)
  | withdraw(u8)
  | flush
  | end_run

test "the pool agrees with a slow model about who gets the spare bytes and the new ones" (
  events: List<Event>,
) with Pool = Reserve.new(30) {
  var model = Model { capacity: 30 }, tickets = List<Ticket>()
  Pool.deposit(counting(0, 30), [])
  model.add(30)
  for event in events {
    match event {
      :deposit(count, is_healthy) => {
        second = Health { state: if is_healthy { :healthy } else { :on_probation } }
        Pool.deposit(counting(0, count), [Health {}, second])
        model.show(is_healthy)
        model.add(count)
      }
      :read_now(reader, count, fail_in_outage) => if model.read_now(reader, count) {
        expect read(reader, count, 0s, fail_in_outage).size == count
      } else if fail_in_outage and model.is_outage {
        expect read(reader, count, 0s, fail_in_outage) fails :no_healthy_source
      } else {
        expect read(reader, count, 0s, fail_in_outage) fails :timed_out
      }
      :request(reader, count, fail_in_outage) => {
        tickets.push(Pool.request(reader, count, fail_in_outage))
        model.request(reader, count, fail_in_outage)
      }
      :finish(choice) => if not tickets.is_empty() {
        at = Int(choice) % tickets.size
        expect bytes_of(Pool.finish(tickets[at]))?.size == model.finish(at)
      }
      :withdraw(choice) => if not tickets.is_empty() {
        at = Int(choice) % tickets.size
        Pool.withdraw(tickets[at])
        model.withdraw(at)
      }
      :flush => {
        expect Pool.flush() == model.flush()
        _ = Pool.take_orders()
      }
      :end_run => {
        id = Notify.new()
        expect Pool.begin_run(id)
        Pool.end_run(id)
        model.show(is_healthy: false)
      }
    }

    expect Pool.status().available == model.spare
    expect tickets.map(ticket => is_filled(ticket))
      == model.wishes.map(wish => wish.granted == wish.count)
    for at, wish in model.wishes {
      if wish.is_open {
        expect Pool.lookout.is_watching(tickets[at])
          == (wish.fail_in_outage and not wish.has_met_outage)
        expect Pool.has_answer(tickets[at])
          == (wish.granted == wish.count or (wish.fail_in_outage and wish.has_met_outage))
      }
    }
  }
}

// This is only quick because no step looks at the whole crowd.
test "a crowd of 20,000 gives up one by one, and the spare bytes fill what each had behind" {
  var reserve = Reserve.new(15_000)
  reserve.deposit(List.filled(15_000, u8(0)), [])
  large = List.filled_by(20_000, reader => reserve.request(reader, 1_000_000))
  small = List.filled_by(20_000, reader => reserve.request(reader, 1))
  for reader, ticket in large {
    expect reserve.status().available == max(15_000 - reader, 0)
    reserve.withdraw(ticket)
    expect reserve.stock.is_filled(small[reader]) == (reader < 15_000)
  }
}

test "a request that's filled before a flush keeps its bytes, and no other gets them" {
  var reserve = Reserve.new(100)
  filled = reserve.request(1, 4)
  waiting = reserve.request(2, 10)
  reserve.deposit(counting(0, 9), [])
  expect reserve.flush() == 5 and reserve.flush() == 0
  _ = reserve.take_orders()
  reserve.deposit(counting(100, 9), [])
  if each(true, false) {
    expect reserve.finish(filled) == :filled(counting(5, 4))
  } else {
    reserve.withdraw(filled)
  }

  expect reserve.finish(filled) is :unfilled and not reserve.stock.is_filled(waiting)
  reserve.deposit([109], [])
  expect reserve.finish(waiting) == :filled(counting(100, 10))
  expect reserve.status().available == 0
}

// Each deposited byte has its own value, and later ones have higher values. `none` is a flush.
test "no read that wasn't filled before a flush gets a byte from before it" (steps: List<Step?>) {
  var reserve = Reserve.new(256), given = Set<u8>(), deposited = 0, first_unflushed = 0
  var tickets = List<Ticket>(), first_allowed = List<Int>()
  for step in steps {
    match step {
      none => {
        first_unflushed = deposited
        for at, ticket in tickets {
          if not reserve.stock.is_filled(ticket) { first_allowed[at] = deposited }
        }

        _ = reserve.flush()
        _ = reserve.take_orders()
      }
      some(:deposit(count)) => if deposited + count <= 256 {
        reserve.deposit(counting(deposited, count), [])
        deposited += count
      }
      some(:take_now(count)) => for byte in reserve.take_now(0, count) else [] {
        expect byte >= first_unflushed and given.add(byte)
      }
      some(:request(reader, count)) => {
        tickets.push(reserve.request(Int(reader), count))
        first_allowed.push(first_unflushed)
      }
      some(:collect(choice)) => if not tickets.is_empty() {
        at = Int(choice) % tickets.size
        for byte in reserve.collect(tickets[at]) else [] {
          expect byte >= first_allowed[at] and given.add(byte)
        }
      }
      some(:withdraw(choice)) => if not tickets.is_empty() {
        reserve.withdraw(tickets[Int(choice) % tickets.size])
      }
    }
  }
}

test "the reserve gives its memory back at a flush" {
  var reserve = Reserve.new(1000)
  ticket = reserve.request(1, 200_000)
  reserve.deposit(List.filled(100_000, u8(0)), [])
  expect reserve.flush() == 100_000
  _ = reserve.take_orders()
  reserve.withdraw(ticket)
  expect has_given_memory_back(edit reserve)
}
