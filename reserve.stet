// Keeps the driver's bytes until a reader takes them.

part of noise

// All the bytes are in one list, which only `deposit` adds to, and a reader's are removed as it
// gets them, or at a flush. They're taken from the end, since the order of random bytes doesn't
// matter. The type is unique because a copy would give them out again.
pub unique port type Reserve {
  bytes: List<u8> = [],
  peak_size: Size = 0,  // The most that `bytes` has held since it last gave memory back.
  capacity: Size,
  shares: Shares = Shares.new(),
  controls: Controls = Controls.new(),
  lookout: Lookout = Lookout.new(),
  seat: Seat = Seat.new(),
  low: Notify,  // Wakes the driver.

  // The requests that were filled before a flush, with bytes that no other may have.
  set_aside: Map<Ticket, List<u8>> = Map(),
}
  // Nothing else adds, changes or reorders a byte.
  claim every method except [deposit] { is_start_of(@bytes, old @bytes) }

  // The bytes that have been promised to requests are really here.
  claim @shares.promised <= @bytes.size

  // What's set aside for a request is all that it asked for. Only a flush sets bytes aside, and
  // nothing changes them.
  claim every ticket, kept in @set_aside { kept.size == ticket.count and @shares.is_closed(ticket) }
  claim every method except [flush, put_aside] {
    every ticket, kept in @set_aside { (old @set_aside).get(ticket) == kept }
  }

  // A round stays spoiled, and a flush stays due, until the driver takes its orders.
  claim every method except [take_orders] {
    (if old @controls.is_round_spoiled { @controls.is_round_spoiled })
      and if old @controls.due.flush { @controls.due.flush }
  }

  claim every method {
    if (old self).is_settled() { @is_settled() }
  }

  // A request that has to wait can't lock the spare bytes up.
  claim every method except [take_available, hand_out, settle, flush] {
    if (old self).is_settled() {
      @available() >= (old self).available() or shares.fills_a_request(old @shares, @shares)
    }
  }

  // Bytes only become spare once nobody waits.
  claim every method {
    if @shares.has_waiting() { @available() <= (old self).available() }
  }

  // A closed ticket stays closed, and only collecting or withdrawing a request ends it.
  claim every method { keeps_closed(old self, self) }
  claim every method except [finish, collect, withdraw] { keeps_open(old self, self) }

  // A run has the pool until it ends.
  claim every method except [begin_run, end_run] { @seat.holder == old @seat.holder }

  // Short of an outage, a watch lasts as long as its request.
  claim every method except [finish, withdraw] {
    keeps_watches(old @lookout, @lookout, ended: none)
  }

// - `available`: the spare bytes, which a reader with no request waiting can have at once.
// - `sources`: in the board's order, or empty if the driver isn't running.
// - `retired`: the retired numbers in rising order, whether or not it's running.
pub data Status { available: Size, sources: List<Health>, retired: List<Int> = [] }

spec fn is_start_of(part: [u8], whole: [u8]) -> Bool {
  part.size <= whole.size and part == whole[..part.size]
}

// The spare bytes can't complete any reader's oldest request, and are within the capacity.
spec fn Reserve.is_settled(self) -> Bool {
  spare = @bytes.size - @shares.promised
  spare <= @capacity and @shares.can_complete_none(spare)
}

// The `fresh` bytes were dealt fairly, all of them unless nobody wanted more. Any others only went
// to requests that they completed.
spec fn is_shared_out(before: Shares, after: Shares, fresh: Int) -> Bool {
  any dealt: Shares {
    shares.is_fair(before, dealt)
      and (if dealt.has_waiting() { dealt.promised == before.promised + fresh })
      and shares.only_completes(dealt, after)
      and shares.keeps_open(dealt, after)
  }
}

spec fn Reserve.is_open(self, ticket: Ticket) -> Bool {
  @shares.is_open(ticket) or @set_aside.has(ticket)
}

spec fn Reserve.is_closed(self, ticket: Ticket) -> Bool {
  @shares.is_closed(ticket) and not @set_aside.has(ticket)
}

spec fn keeps_closed(before: Reserve, after: Reserve) -> Bool {
  every ticket: Ticket {
    if before.is_closed(ticket) { after.is_closed(ticket) }
  }
}

spec fn keeps_open(before: Reserve, after: Reserve) -> Bool {
  every ticket: Ticket {
    (if before.is_open(ticket) { after.is_open(ticket) })
      and if before.is_filled(ticket) { after.is_filled(ticket) }
  }
}

// The bytes have left the reserve. They're those that were set aside for the ticket, if any were.
spec fn hands_over(before: Reserve, after: Reserve, ticket: Ticket, bytes: [u8]) -> Bool {
  bytes.size == ticket.count and match before.set_aside.get(ticket) {
    some(kept) => bytes == kept and after.bytes == before.bytes
    none => before.bytes == after.bytes + bytes
  }
}

spec fn keeps_others_filled(before: Reserve, after: Reserve, ticket: Ticket) -> Bool {
  every other: Ticket {
    if other != ticket and before.is_filled(other) { after.is_filled(other) }
  }
}

// Makes an empty reserve, which keeps up to `capacity` bytes that nobody has asked for yet. A
// request may be larger than that.
pub fn Reserve.new(capacity: Size) -> Reserve uses tasks {
  claim result.bytes.is_empty() and result.is_settled()
  claim result.seat.holder is none

  Reserve { capacity, low: Notify.new() }
}

pub fn Reserve.status(self) -> Status {
  Status { available: @available(), sources: @lookout.sources, retired: @controls.retired() }
}

// Takes a source out of use until it's reinstated, in this run of the driver and later ones. It
// adds no more bytes, but those that are already here stay until a flush. While the status shows no
// sources, any number is accepted.
pub fn Reserve.retire(edit self, number: Int) fails NoSuchSource uses tasks {
  claim if succeeds { @is_retired(number) }
  claim if @is_retired(number) and not (old self).is_retired(number) { @controls.is_round_spoiled }

  @controls.retire(number, edit @lookout)
}

// Has a retired source start as on a new driver, though it keeps its count of failures and its last
// fault. Does nothing for any other number.
pub fn Reserve.reinstate(edit self, number: Int) uses tasks {
  @controls.reinstate(number, edit @lookout)
}

// Discards all that was captured before now: the spare bytes, those dealt to waiting requests, the
// windows in quarantine and any round that's under way. Returns how many spare and dealt bytes that
// was. Waiting requests go on waiting, and one that was already filled keeps its bytes.
pub fn Reserve.flush(edit self) -> Size uses tasks {
  // All that's left is what was set aside for the requests that were already filled.
  claim @bytes.is_empty() and @shares.promised == 0
  claim every ticket: Ticket { @set_aside.has(ticket) == (old self).is_filled(ticket) }
  claim @controls.is_round_spoiled and @controls.due.flush
  claim result == (old self).available() + (old @shares).dealt()
  claim @is_in_outage() == (old self).is_in_outage()

  while @shares.any_filled() is some(ticket) {
    invariant keeps_open(old self, self) and keeps_closed(old self, self)
    invariant every other: Ticket { @is_filled(other) == (old self).is_filled(other) }
    invariant @available() == (old self).available() and @shares.dealt() == (old @shares).dealt()

    @put_aside(ticket)
  }

  discarded = @bytes.size
  @shares.take_back()
  @bytes.clear()
  @release_memory()
  @controls.flush()
  @low.wake_all()
  discarded
}

internal fn Reserve.is_retired(self, number: Int) -> Bool { @controls.is_retired(number) }

internal fn Reserve.is_in_outage(self) -> Bool {
  claim result == every health in @status().sources { health.state is not :healthy }

  @lookout.is_in_outage()
}

// Returns false if the pool already has a driver. That's one call of the pool, or two cores could
// both find that it has none.
internal fn Reserve.begin_run(edit self, id: RunId) -> Bool {
  claim result == (old @seat.holder is none)
  claim if result { @seat.holder == id } else { identical(self, old self) }

  @seat.occupy(id)
}

// Begins a round. The driver has to carry the orders out before it captures anything.
internal fn Reserve.take_orders(edit self) -> Orders {
  claim identical(result, old @controls.due)

  @controls.take_orders()
}

// Adds a round's output, unless a control has spoiled it. Whatever is neither wanted nor has room
// is discarded.
internal fn Reserve.deposit(edit self, bytes: [u8], take health: List<Health>) uses tasks {
  claim is_start_of(@bytes, old @bytes + bytes)
  claim if old @controls.is_round_spoiled {
    @bytes == old @bytes and identical(@shares, old @shares)
  } else {
    @bytes.size == min(old @bytes.size + bytes.size, @shares.promised + @capacity)
      and is_shared_out(old @shares, @shares, bytes.size)
  }

  @controls.report(health, edit @lookout)
  if @controls.is_round_spoiled { return }
  @bytes.extend(bytes)
  @peak_size = max(@peak_size, @bytes.size)
  @settle(bytes.size)
}

// Does nothing for a run that was refused, or has already ended.
internal fn Reserve.end_run(edit self, id: RunId) uses tasks {
  claim if old @seat.holder == id { @seat.holder is none } else { identical(self, old self) }

  if @seat.vacate(id) { @controls.end_run(edit @lookout) }
}

// Takes `count` bytes if that many are spare, unless that would pass the reader's own requests.
internal fn Reserve.take_available(edit self, reader: Reader, count: Size) -> List<u8>? uses tasks {
  claim (result is not none)
    == (count == 0 or (count <= (old self).available() and not (old @shares).has_line(reader)))
  claim old @bytes == @bytes + (result else [])
  claim if result is some(bytes) { bytes.size == count }

  if count > @available() or (count > 0 and @shares.has_line(reader)) { return none }
  @hand_out(count)
}

// The ticket's signal is woken when the request is filled, or meets an outage that it fails in.
internal fn Reserve.request(
  edit self,
  reader: Reader,
  count: Size,
  fail_in_outage: Bool = false,
) -> Ticket uses tasks {
  claim result.reader == reader and result.count == count
  claim result.waiter.fail_in_outage == fail_in_outage
  claim if fail_in_outage { @is_watching(result) or @is_in_outage() }
  claim if (old self).is_settled() {
    @is_filled(result) == (count <= (old self).available() and not (old @shares).has_line(reader))
      and @available() == (old self).available() - if @is_filled(result) { count } else { 0 }
  }

  // The ticket is a new one.
  claim not (old self).is_open(result) and not (old self).is_closed(result)

  ticket = @shares.request(reader, count, Waiter { signal: Notify.new(), fail_in_outage })
  @lookout.watch(ticket)

  // The spare bytes may be enough by now, if another core has acted since the read tried them.
  spec asked = @shares
  _ = @shares.top_up(@available())
  proof if (old self).is_settled() {
    shares.serves_newcomer(old @shares, asked, @shares, ticket, (old self).available())
  }

  @low.wake_all()
  ticket
}

internal fn Reserve.is_filled(self, ticket: Ticket) -> Bool {
  @shares.is_filled(ticket) or @set_aside.has(ticket)
}

// Collects a request if it has been filled, and otherwise withdraws it, so nothing of it is left
// either way. That's one call of the pool, or another core could spend the spare bytes on a read
// that's about to be refused.
internal fn Reserve.finish(edit self, ticket: Ticket) -> List<u8>? uses tasks {
  claim (result is not none) == (old self).is_filled(ticket)
  claim if result is some(bytes) { hands_over(old self, self, ticket, bytes) }
  claim if result is none {
    @bytes.size == min(old @bytes.size, @shares.promised + @capacity)
  }

  // The request is over either way, and is only collected once.
  claim not @is_watching(ticket)
  claim if (old self).is_open(ticket) { @is_closed(ticket) }
  claim if result is not none { not (old self).is_closed(ticket) }
  claim keeps_others_filled(old self, self, ticket)
  claim keeps_watches(old @lookout, @lookout, ended: ticket)
  claim every other: Ticket {
    if other != ticket and (old self).is_open(other) { @is_open(other) }
  }

  @lookout.end_watch(ticket)
  bytes = @collect(ticket)
  if bytes is none { @withdraw(ticket) }
  bytes
}

// Takes a request's bytes if it has been filled, and closes it.
fn Reserve.collect(edit self, ticket: Ticket) -> List<u8>? uses tasks {
  claim (result is not none) == (old self).is_filled(ticket)
  claim if result is some(bytes) {
    hands_over(old self, self, ticket, bytes)
  } else {
    @bytes == old @bytes
  }

  // A ticket is only collected once.
  claim if result is not none { @is_closed(ticket) and not (old self).is_closed(ticket) }

  claim keeps_others_filled(old self, self, ticket)

  if not @shares.is_filled(ticket) { return @set_aside.swap_remove(ticket) }
  @shares.close(ticket)
  @hand_out(ticket.count)
}

// Closes a request, and passes what it was promised to the others, unless it was set aside. Does
// nothing if it's closed.
internal fn Reserve.withdraw(edit self, ticket: Ticket) uses tasks {
  claim if (old self).is_open(ticket) { @is_closed(ticket) }
  claim keeps_others_filled(old self, self, ticket)
  claim keeps_watches(old @lookout, @lookout, ended: ticket)
  claim @bytes.size == min(old @bytes.size, @shares.promised + @capacity)

  @lookout.end_watch(ticket)
  _ = @set_aside.swap_remove(ticket)
  spare = @available()
  @shares.close(ticket)
  @settle(@available() - spare)
}

internal fn Reserve.is_full(self) -> Bool {
  not @shares.has_waiting() and @available() >= @capacity
}

// The driver is only woken below half, so that each small read doesn't cost a whole round.
internal fn Reserve.is_low(self) -> Bool { @shares.has_waiting() or 2 * @available() < @capacity }

internal fn Reserve.low_signal(self) -> Notify { @low }

internal fn Reserve.is_watching(self, ticket: Ticket) -> Bool { @lookout.watchers.has(ticket) }

fn Reserve.available(self) -> Size { @bytes.size - @shares.promised }

fn Reserve.hand_out(edit self, count: Size) -> List<u8> {
  proved require count <= @bytes.size - @shares.promised

  bytes = @bytes.split_off(@bytes.size - count)
  @release_memory()
  if @is_low() { @low.wake_all() }
  bytes
}

// Moves a filled request's bytes to where no other read can get them.
fn Reserve.put_aside(edit self, ticket: Ticket) {
  proved require @shares.is_filled(ticket)

  claim @set_aside.get(ticket) is some(kept) and old @bytes == @bytes + kept
  claim every other: Ticket {
    other == ticket or @set_aside.get(other) == (old @set_aside).get(other)
  }

  @shares.close(ticket)
  @set_aside[ticket] = @bytes.split_off(@bytes.size - ticket.count)
}

// Deals the bytes that have just come, or been given up, to whoever is waiting. Then completes the
// requests that the spare bytes can, and discards what's over the capacity.
fn Reserve.settle(edit self, fresh: Size) {
  proved require fresh <= @bytes.size - @shares.promised

  spec spare = old @bytes.size - old @shares.promised - fresh
  claim if (old @shares).has_noted(spare) { @is_settled() }
  claim is_shared_out(old @shares, @shares, fresh)
  claim if @shares.has_waiting() { @available() <= spare }
  claim @available() >= min(spare, @capacity) or shares.fills_a_request(old @shares, @shares)
  claim @bytes.size == min(old @bytes.size, @shares.promised + @capacity)

  var filled = @shares.deal(fresh)
  spec dealt = @shares
  filled.append(@shares.top_up(@available()))
  for ticket in filled { ticket.waiter.signal.wake_all() }

  surplus = @available() - @capacity
  if surplus > 0 {
    @bytes.truncate(@bytes.size - surplus)
    @release_memory()
  }
}

// Neither a huge request nor a crowd of small ones should leave the list huge for good.
fn Reserve.release_memory(edit self) {
  if @peak_size > 2 * @bytes.size + @capacity {
    @bytes.shrink_to_fit()
    @peak_size = @bytes.size
  }
}
