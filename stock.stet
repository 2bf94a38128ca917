// Keeps the driver's bytes until a reader takes them. Each change is described by a spec function,
// so that the reserve can claim it of its own operation too.

import tasks { Notify }
import ./shares { Reader, Shares, Ticket, Waiter }

// All the bytes are in one list, which only `deposit` adds to, and a reader's are removed as it
// gets them, or at a flush. They're taken from the end, since the order of random bytes doesn't
// matter. The type is unique because a copy would give them out again.
internal unique type Stock {
  pub readonly bytes: List<u8> = [],
  peak_size: Size = 0,  // The most that `bytes` has held since it last gave memory back.
  pub readonly capacity: Size,
  pub readonly shares: Shares = Shares.new(),
  pub readonly low: Notify,  // Wakes the driver.

  // The requests that were filled before a flush, with bytes that no other may have. They've left
  // `shares`, so a request is only ever in one of the two.
  set_aside: Map<Ticket, List<u8>> = Map(),
}
  // The bytes that have been promised to requests are really here.
  claim @shares.promised <= @bytes.size

  // What's set aside for a request is all that it asked for.
  claim every ticket, kept in @set_aside { kept.size == ticket.count and @shares.is_closed(ticket) }

  claim every method { keeps_rules(old self, self) }
  claim every method except [deposit] { adds_no_byte(old self, self) }
  claim every method except [flush, put_aside] { sets_nothing_aside(old self, self) }
  claim every method except [take_available, hand_out, settle, flush] {
    keeps_spare(old self, self)
  }
  claim every method except [finish, collect, withdraw] { keeps_open(old self, self) }

// It stays settled, bytes only become spare once nobody waits, and a closed ticket stays closed.
internal spec fn keeps_rules(before: Stock, after: Stock) -> Bool {
  (if before.is_settled() { after.is_settled() })
    and (if after.shares.has_waiting() { after.available() <= before.available() })
    and keeps_closed(before, after)
}

// No byte is added, changed or reordered.
internal spec fn adds_no_byte(before: Stock, after: Stock) -> Bool {
  is_start_of(after.bytes, before.bytes)
}

// Nor are the bytes changed that were set aside already.
internal spec fn sets_nothing_aside(before: Stock, after: Stock) -> Bool {
  every ticket, kept in after.set_aside { before.set_aside.get(ticket) == kept }
}

// A request that has to wait can't lock the spare bytes up.
internal spec fn keeps_spare(before: Stock, after: Stock) -> Bool {
  if before.is_settled() {
    after.available() >= before.available() or shares.fills_a_request(before.shares, after.shares)
  }
}

// No request ends, and one that's filled stays filled.
internal spec fn keeps_open(before: Stock, after: Stock) -> Bool {
  every ticket: Ticket {
    (if before.is_open(ticket) { after.is_open(ticket) })
      and if before.is_filled(ticket) { after.is_filled(ticket) }
  }
}

// The same as `keeps_open`, for every request but this one.
spec fn keeps_others(before: Stock, after: Stock, ticket: Ticket) -> Bool {
  every other: Ticket {
    other == ticket
      or ((if before.is_open(other) { after.is_open(other) })
        and if before.is_filled(other) { after.is_filled(other) })
  }
}

spec fn keeps_closed(before: Stock, after: Stock) -> Bool {
  every ticket: Ticket {
    if before.is_closed(ticket) { after.is_closed(ticket) }
  }
}

spec fn is_start_of(part: [u8], whole: [u8]) -> Bool {
  part.size <= whole.size and part == whole[..part.size]
}

// The spare bytes can't complete any reader's oldest request, and are within the capacity.
internal spec fn Stock.is_settled(self) -> Bool {
  spare = @bytes.size - @shares.promised
  spare <= @capacity and @shares.can_complete_none(spare)
}

spec fn Stock.is_open(self, ticket: Ticket) -> Bool {
  @shares.is_open(ticket) or @set_aside.has(ticket)
}

spec fn Stock.is_closed(self, ticket: Ticket) -> Bool {
  @shares.is_closed(ticket) and not @set_aside.has(ticket)
}

internal fn Stock.new(capacity: Size) -> Stock uses tasks { Stock { capacity, low: Notify.new() } }

// The spare bytes.
internal fn Stock.available(self) -> Size { @bytes.size - @shares.promised }

internal fn Stock.is_filled(self, ticket: Ticket) -> Bool {
  @shares.is_filled(ticket) or @set_aside.has(ticket)
}

internal fn Stock.is_full(self) -> Bool { not @shares.has_waiting() and @available() >= @capacity }

// The driver is only woken below half, so that each small read doesn't cost a whole round.
internal fn Stock.is_low(self) -> Bool { @shares.has_waiting() or 2 * @available() < @capacity }

// Adds a round's output. Whatever is neither wanted nor has room is discarded.
internal fn Stock.deposit(edit self, bytes: [u8]) {
  claim has_deposited(old self, self, bytes)

  @bytes.extend(bytes)
  @peak_size = max(@peak_size, @bytes.size)
  @settle(bytes.size)
}

internal spec fn has_deposited(before: Stock, after: Stock, bytes: [u8]) -> Bool {
  is_start_of(after.bytes, before.bytes + bytes)
    and after.bytes.size
      == min(before.bytes.size + bytes.size, after.shares.promised + after.capacity)
    and is_shared_out(before.shares, after.shares, bytes.size)
}

// The `fresh` bytes were dealt fairly, all of them unless nobody wanted more. Any others only went
// to requests that they completed.
spec fn is_shared_out(before: Shares, after: Shares, fresh: Int) -> Bool {
  any dealt: Shares {
    shares.is_fair(before, dealt)
      and (if dealt.has_waiting() { dealt.promised == before.promised + fresh })
      and shares.only_completes(dealt, after)
      and shares.keeps_open(dealt, after)
  }
}

// Takes `count` bytes if that many are spare, unless that would pass the reader's own requests.
internal fn Stock.take_available(edit self, reader: Reader, count: Size) -> List<u8>? {
  claim has_taken(old self, self, reader, count, result)

  if count > @available() or (count > 0 and @shares.has_line(reader)) { return none }
  @hand_out(count)
}

internal spec fn has_taken(
  before: Stock,
  after: Stock,
  reader: Reader,
  count: Int,
  taken: List<u8>?,
) -> Bool {
  (taken is not none) == (count == 0 or before.can_serve(reader, count)) and match taken {
    some(bytes) => bytes.size == count and before.bytes == after.bytes + bytes
    none => before.bytes == after.bytes
  }
}

spec fn Stock.can_serve(self, reader: Reader, count: Int) -> Bool {
  count <= @available() and not @shares.has_line(reader)
}

internal fn Stock.request(edit self, reader: Reader, count: Size, waiter: Waiter) -> Ticket {
  claim result.reader == reader and result.count == count and result.waiter == waiter
  claim has_requested(old self, self, result)

  ticket = @shares.request(reader, count, waiter)

  // The spare bytes may be enough by now, if another core has acted since the read tried them.
  spec asked = @shares
  _ = @shares.top_up(@available())
  proof if (old self).is_settled() {
    shares.serves_newcomer(old @shares, asked, @shares, ticket, (old self).available())
  }

  @low.wake_all()
  ticket
}

// The ticket is a new one. The spare bytes either fill it at once, or stay as they were.
internal spec fn has_requested(before: Stock, after: Stock, ticket: Ticket) -> Bool {
  not before.is_open(ticket)
    and not before.is_closed(ticket)
    and if before.is_settled() {
      after.is_filled(ticket) == before.can_serve(ticket.reader, ticket.count)
        and after.available()
          == before.available() - if after.is_filled(ticket) { ticket.count } else { 0 }
    }
}

// Collects a request if it has been filled, and otherwise withdraws it.
internal fn Stock.finish(edit self, ticket: Ticket) -> List<u8>? {
  claim has_finished(old self, self, ticket, result)

  bytes = @collect(ticket)
  if bytes is none { @withdraw(ticket) }
  bytes
}

// The request is over either way, and is only collected once.
internal spec fn has_finished(
  before: Stock,
  after: Stock,
  ticket: Ticket,
  taken: List<u8>?,
) -> Bool {
  bytes = taken else return not before.is_filled(ticket) and has_withdrawn(before, after, ticket)
  before.is_filled(ticket)
    and hands_over(before, after, ticket, bytes)
    and not before.is_closed(ticket)
    and after.is_closed(ticket)
    and keeps_others(before, after, ticket)
}

// The bytes have left the stock. They're those that were set aside for the ticket, if any were.
spec fn hands_over(before: Stock, after: Stock, ticket: Ticket, bytes: [u8]) -> Bool {
  bytes.size == ticket.count and match before.set_aside.get(ticket) {
    some(kept) => bytes == kept and after.bytes == before.bytes
    none => before.bytes == after.bytes + bytes
  }
}

// Closes a request, and passes what it was promised to the others, unless it was set aside. Does
// nothing if it's closed.
internal fn Stock.withdraw(edit self, ticket: Ticket) {
  claim has_withdrawn(old self, self, ticket)

  _ = @set_aside.swap_remove(ticket)
  spare = @available()
  @shares.close(ticket)
  @settle(@available() - spare)
}

internal spec fn has_withdrawn(before: Stock, after: Stock, ticket: Ticket) -> Bool {
  (if before.is_open(ticket) { after.is_closed(ticket) })
    and keeps_others(before, after, ticket)
    and after.bytes.size == min(before.bytes.size, after.shares.promised + after.capacity)
}

// Discards the spare bytes and those dealt to waiting requests, and returns how many that was.
internal fn Stock.flush(edit self) -> Size {
  claim has_flushed(old self, self, result)

  while @shares.any_filled() is some(ticket) {
    invariant keeps_open(old self, self) and keeps_closed(old self, self)
    invariant every other: Ticket { @is_filled(other) == (old self).is_filled(other) }
    invariant @available() == (old self).available() and @shares.dealt() == (old @shares).dealt()

    @put_aside(ticket)
  }

  discarded = @bytes.size
  @shares.take_back()
  @bytes.clear()
  @release_memory()
  @low.wake_all()
  discarded
}

// All that's left is what was set aside for the requests that were already filled.
internal spec fn has_flushed(before: Stock, after: Stock, discarded: Int) -> Bool {
  after.bytes.size == 0
    and after.shares.promised == 0
    and discarded == before.available() + before.shares.dealt()
    and every ticket: Ticket { after.set_aside.has(ticket) == before.is_filled(ticket) }
}

// Takes a request's bytes if it has been filled, and closes it.
internal fn Stock.collect(edit self, ticket: Ticket) -> List<u8>? {
  claim (result is not none) == (old self).is_filled(ticket)
  claim if result is some(bytes) {
    hands_over(old self, self, ticket, bytes)
  } else {
    @bytes == old @bytes
  }

  // A ticket is only collected once.
  claim if result is not none { @is_closed(ticket) and not (old self).is_closed(ticket) }

  claim keeps_others(old self, self, ticket)

  if not @shares.is_filled(ticket) { return @set_aside.swap_remove(ticket) }
  @shares.close(ticket)
  @hand_out(ticket.count)
}

fn Stock.hand_out(edit self, count: Size) -> List<u8> {
  proved require count <= @bytes.size - @shares.promised

  bytes = @bytes.split_off(@bytes.size - count)
  @release_memory()
  if @is_low() { @low.wake_all() }
  bytes
}

// Moves a filled request's bytes to where no other read can get them.
fn Stock.put_aside(edit self, ticket: Ticket) {
  proved require @shares.is_filled(ticket)

  claim @set_aside.get(ticket) is some(kept) and old @bytes == @bytes + kept
  claim every other: Ticket {
    other == ticket or @set_aside.get(other) == (old @set_aside).get(other)
  }

  @shares.close(ticket)
  @set_aside[ticket] = @bytes.split_off(@bytes.size - ticket.count)
}

// Deals the bytes that have just come, or been given up, to whoever is waiting. Then completes the
// requests that the spare bytes can, and discards what's over the capacity.
fn Stock.settle(edit self, fresh: Size) {
  proved require fresh <= @bytes.size - @shares.promised

  spec spare = old @bytes.size - old @shares.promised - fresh
  claim if (old @shares).has_noted(spare) { @is_settled() }
  claim is_shared_out(old @shares, @shares, fresh)
  claim if @shares.has_waiting() { @available() <= spare }
  claim @available() >= min(spare, @capacity) or shares.fills_a_request(old @shares, @shares)
  claim @bytes.size == min(old @bytes.size, @shares.promised + @capacity)

  var filled = @shares.deal(fresh)
  spec dealt = @shares
  filled.append(@shares.top_up(@available()))
  for ticket in filled { ticket.waiter.signal.wake_all() }

  surplus = @available() - @capacity
  if surplus > 0 {
    @bytes.truncate(@bytes.size - surplus)
    @release_memory()
  }
}

// Neither a huge request nor a crowd of small ones should leave the list huge for good.
fn Stock.release_memory(edit self) {
  if @peak_size > 2 * @bytes.size + @capacity {
    @bytes.shrink_to_fit()
    @peak_size = @bytes.size
  }
}
