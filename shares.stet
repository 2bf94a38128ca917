// Decides whose turn it is. It only counts bytes, which stay in the reserve until a request has
// been granted all that it asked for, so one that gives up loses nothing for the others.

part line, fairness, spare

// These methods run while the pool is locked, where a panic would affect every reader.
must only panic explicitly

import sorted { SortedMap }
import tasks { Notify }

const max_size = 1 << 56

// Names whoever is owed a fair share, such as a member or a connection. The program chooses it.
pub type Reader = Int

// The read that waits for a request. Each has its own signal, so that filling one doesn't wake a
// whole crowd.
internal data Waiter { signal: Notify, fail_in_outage: Bool }

// It has all that never changes about a request, so the pool needs no other record of that.
internal type Ticket {
  pub readonly reader: Reader,
  number: Size,
  pub readonly count: Size,
  pub readonly waiter: Waiter,
}

pub type Shares {
  // Only a reader who has an unfilled request has a line.
  lines: Map<Reader, Line> = Map(),

  // The readers who have lines, in the order of their next turns. Unlike a queue, this lets one
  // leave from the middle quickly, as a crowd does when it times out.
  turns: SortedMap<Size, Reader> = SortedMap.new(),

  // The readers whose oldest requests may have changed since the last `top_up`.
  changed: List<Reader> = [],

  filled: Set<Ticket> = Set(),
  next_number: Size = 0,

  // The bytes that have been granted and not yet collected.
  pub readonly promised: Size = 0,
}
  claim @promised == total_count(@filled) + @lines.values().sum(line => line.granted())

  // No ticket is in two places, or has a number that's still to be given out.
  claim every ticket in @filled { ticket.number <= @next_number }
  claim every reader, line in @lines {
    every ticket: Ticket {
      if line.has(ticket) {
        ticket.reader == reader and ticket.number <= @next_number and not @filled.has(ticket)
      }
    }
  }

  // A reader's requests are filled in the order in which they were made.
  claim every done in @filled {
    every ticket: Ticket {
      if ticket.reader == done.reader and @is_waiting(ticket) { done.number < ticket.number }
    }
  }

  // The readers who have lines are those who have turns.
  claim @turns.is_valid()
  claim every reader, line in @lines {
    line.requests.size > 0 and line.turn <= @next_number and @turns.get(line.turn) == reader
  }

  claim every entry in @turns.entries() { @lines.get(entry.value)?.turn == entry.key }

  // A closed ticket never opens again, and nothing but closing a request ends it or unfills it.
  claim every method { keeps_closed(old self, self) }
  claim every method except [close] { keeps_open(old self, self) }

  // `top_up` is told of every reader whose oldest request changes.
  claim every method except [top_up, fill_oldest] { notes_changes(old self, self) }

spec fn Shares.is_waiting(self, ticket: Ticket) -> Bool {
  @lines.get(ticket.reader) is some(line) and line.has(ticket)
}

pub spec fn Shares.is_open(self, ticket: Ticket) -> Bool {
  @is_waiting(ticket) or @filled.has(ticket)
}

// The ticket's number has been given out, and it has no request any more.
pub spec fn Shares.is_closed(self, ticket: Ticket) -> Bool {
  opaque
  ticket.number <= @next_number and not @is_open(ticket)
}

pub spec fn keeps_closed(before: Shares, after: Shares) -> Bool {
  every ticket: Ticket {
    if before.is_closed(ticket) { after.is_closed(ticket) }
  }
}

pub spec fn keeps_open(before: Shares, after: Shares) -> Bool {
  every ticket: Ticket {
    (if before.is_open(ticket) { after.is_open(ticket) })
      and if before.is_filled(ticket) { after.is_filled(ticket) }
  }
}

// The bytes that have been granted to requests which are still waiting.
pub spec fn Shares.dealt(self) -> Int { @lines.values().sum(line => line.granted()) }

pub spec fn fills_a_request(before: Shares, after: Shares) -> Bool {
  any ticket: Ticket { after.is_filled(ticket) and not before.is_filled(ticket) }
}

// The ticket's request is behind its reader's others, and has been granted nothing.
spec fn joins_line(before: Shares, after: Shares, ticket: Ticket) -> Bool {
  after.is_waiting(ticket) and every reader: Reader {
    is_own = reader == ticket.reader
    after.wanted(reader) == before.wanted(reader) + (if is_own { ticket.count } else { 0 })
      and after.oldest(reader)
        == if is_own and not before.lines.has(reader) {
          Request { ticket }
        } else {
          before.oldest(reader)
        }
  }
}

pub fn Shares.new() -> Shares { Shares {} }

pub fn Shares.has_waiting(self) -> Bool { not @lines.is_empty() }

pub fn Shares.has_line(self, reader: Reader) -> Bool { @lines.has(reader) }

pub fn Shares.is_filled(self, ticket: Ticket) -> Bool { @filled.has(ticket) }

pub fn Shares.any_filled(self) -> Ticket? {
  claim if result is some(ticket) { @is_filled(ticket) } else { @promised == @dealt() }
  claim if result is none {
    every ticket: Ticket { not @is_filled(ticket) }
  }

  if @filled.is_empty() { none } else { @filled.key_at(@filled.size - 1) }
}

// Adds a request behind the reader's others.
pub fn Shares.request(edit self, reader: Reader, count: Size, waiter: Waiter) -> Ticket {
  require count > 0
  claim result.reader == reader and result.count == count and @promised == old @promised
  claim result.waiter == waiter and result.number == @next_number and keeps_places(old self, self)
  claim joins_line(old self, self, result)
  claim @is_open(result) and not (old self).is_open(result) and not (old self).is_closed(result)

  ticket = Ticket { reader, number: @new_number(), count, waiter }
  if not @lines.has(reader) {
    @lines[reader] = Line { turn: ticket.number, requests: Deque() }
    _ = @turns.put(ticket.number, reader)
    @changed.push(reader)
  }

  @lines[reader].requests.push_back(Box.of(Request { ticket }))
  ticket
}

// Grants up to `available` bytes as if it went round the waiting readers with one byte at a time.
// Returns the requests that it filled.
pub fn Shares.deal(edit self, available: Size) -> List<Ticket> {
  proved require @promised + available <= max_size

  // It grants no more than there is, and only leaves some if nobody wants more.
  claim old @promised <= @promised <= old @promised + available
  claim if @has_waiting() { @promised == old @promised + available }
  claim is_fair(old self, self)

  filled_before = @filled.size
  var left = available
  while left > 0 and @has_waiting() {
    invariant 0 <= left <= available and @promised + left == old @promised + available

    // A full round is fair, and so is a turn of one byte.
    invariant is_fair(old self, self)

    share = left / @lines.size
    spec before = self
    left -= if share > 0 { @go_round(share) } else { @take_turn(1) }
    proof if share == 0 { one_byte_is_fair(before, self) }
    proof fairness_adds_up(old self, before, self)
  }

  @filled_since(filled_before)
}

// Ends a request, filled or not, and releases what it was promised. Does nothing the second time.
pub fn Shares.close(edit self, ticket: Ticket) {
  claim not @is_open(ticket) and if (old self).is_open(ticket) { @is_closed(ticket) }
  claim every other: Ticket {
    other == ticket
      or (@is_open(other) == (old self).is_open(other)
        and @is_filled(other) == (old self).is_filled(other))
  }

  claim keeps_places(old self, self)
  claim every other: Reader {
    other == ticket.reader or @wanted(other) == (old self).wanted(other)
  }

  claim @promised <= old @promised
  claim if (old self).is_filled(ticket) { @promised == old @promised - ticket.count }
  claim if (old self).is_filled(ticket) { @dealt() == (old self).dealt() }
  claim if @has_waiting() { (old self).has_waiting() }

  if @filled.swap_remove(ticket) {
    @promised -= ticket.count
    return
  }

  edit line = @lines.get(ticket.reader) else return
  @promised -= line.remove(ticket)
  if line.requests.is_empty() {
    _ = @turns.remove(line.turn)
    _ = @lines.swap_remove(ticket.reader)
  } else {
    @changed.push(ticket.reader)
  }
}

// Takes back what the waiting requests have been granted. They keep their places.
pub fn Shares.take_back(edit self) {
  claim @promised == old @promised - (old self).dealt() and identical(@filled, old @filled)
  claim keeps_places(old self, self) and @has_waiting() == (old self).has_waiting()

  var dealt = 0
  for _, edit line in @lines {
    invariant 0 <= dealt <= @promised
    invariant dealt + @lines.values().sum(each => each.granted()) == (old self).dealt()

    dealt += line.take_back()
  }

  @promised -= dealt
  @changed = @lines.keys()
}

// Gives every waiting reader one turn. Returns how many bytes they needed.
fn Shares.go_round(edit self, share: Size) -> Size {
  proved require @promised + share * @lines.size <= max_size

  claim result <= share * old @lines.size and @promised == old @promised + result
  claim is_fair(old self, self)

  var granted = 0
  for done in 0..@lines.size {
    invariant 0 <= granted <= share * done and @promised == old @promised + granted

    // Those who have had their turn are behind the rest, so each reader gets just one.
    invariant is_partway_round(old self, self, share)
    invariant @due_by(old @next_number) == old @lines.size - done

    proof first_is_due(self, old @next_number)
    spec before = self
    granted += @take_turn(share)
    proof round_goes_on(old self, before, self, share)
  }

  proof round_is_fair(old self, self, share)
  granted
}

// Grants the next reader up to `share` bytes, and sends it to the back. Returns how many it needed.
fn Shares.take_turn(edit self, share: Size) -> Size {
  proved require @has_waiting() and @promised + share <= max_size

  claim result <= share and @promised == old @promised + result
  claim took_turn(old self, self, share)
  claim every mark in 0..=old @next_number { @due_by(mark) == max((old self).due_by(mark) - 1, 0) }

  prove every mark in 0..=@next_number {
    (@due_by(mark) > 0) == @is_due_by(@next_reader(), mark)
  } by {
    first_is_due(self, mark)
  }

  turn = @new_number()
  reader = @turns.pop_first()?.value else never
  edit line = @lines[reader]
  granted = line.grant(share, edit @filled)
  if line.requests.is_empty() {
    _ = @lines.swap_remove(reader)
  } else {
    line.turn = turn
    _ = @turns.put(turn, reader)
    @changed.push(reader)
  }

  @promised += granted
  granted
}

// The requests that have been filled since there were `count`, so long as none has been closed.
fn Shares.filled_since(self, count: Size) -> List<Ticket> {
  var tickets = List<Ticket>()
  for at in count..@filled.size { tickets.push(@filled.key_at(at)) }
  tickets
}

// Tickets and turns are numbered from one counter.
fn Shares.new_number(edit self) -> Size {
  @next_number += 1
  @next_number
}
