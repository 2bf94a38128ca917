// Decides whose turn it is. It only counts bytes, which stay in the reserve until a request has
// been granted all that it asked for, so one that gives up loses nothing for the others.

import sorted { SortedMap }

// Names whoever is owed a fair share, such as a member or a connection. The program chooses it.
pub type Reader = Int

internal type Ticket { reader: Reader, number: Size, pub readonly count: Size }

type Request { ticket: Ticket, granted: Size = 0 }

// One reader's unfilled requests, oldest first. There's always at least one.
type Line { turn: Size, requests: Deque<Request> }

pub type Shares {
  lines: Map<Reader, Line> = Map(),

  // The readers who have lines, in the order of their next turns. Unlike a queue, this lets one
  // leave from the middle quickly, as a crowd does when it times out.
  turns: SortedMap<Size, Reader> = SortedMap.new(),

  filled: Set<Ticket> = Set(),
  next_number: Size = 0,

  // The bytes that have been granted and not yet collected.
  pub readonly promised: Size = 0,
}

pub fn Shares.new() -> Shares { Shares {} }

pub fn Shares.has_waiting(self) -> Bool { not @lines.is_empty() }

pub fn Shares.is_filled(self, ticket: Ticket) -> Bool { @filled.has(ticket) }

// Adds a request behind the reader's others.
pub fn Shares.request(edit self, reader: Reader, count: Size) -> Ticket {
  require count > 0
  claim result.count == count

  ticket = Ticket { reader, number: @new_number(), count }
  if not @lines.has(reader) {
    @lines[reader] = Line { turn: ticket.number, requests: Deque() }
    _ = @turns.put(ticket.number, reader)
  }

  @lines[reader].requests.push_back(Request { ticket })
  ticket
}

// Grants up to `available` bytes as if it went round the waiting readers with one byte at a time.
// Returns whether that filled a request.
pub fn Shares.deal(edit self, available: Size) -> Bool {
  filled_before = @filled.size
  var left = available
  while left > 0 and @has_waiting() {
    share = max(left / @lines.size, 1)
    for _ in 0..min(@lines.size, left) { left -= @take_turn(share) }
  }

  @filled.size > filled_before
}

// Ends a request, filled or not, and releases what it was promised. Does nothing the second time.
pub fn Shares.close(edit self, ticket: Ticket) {
  if @filled.swap_remove(ticket) {
    @promised -= ticket.count
    return
  }

  edit line = @lines.get(ticket.reader) else return
  at = line.find(ticket) else return
  @promised -= line.requests.remove(at).granted
  if line.requests.is_empty() {
    _ = @turns.remove(line.turn)
    _ = @lines.swap_remove(ticket.reader)
  }
}

// Grants the next reader up to `share` bytes, and sends it to the back. Returns how many it needed.
fn Shares.take_turn(edit self, share: Size) -> Size {
  reader = @turns.pop_first()?.value else panic("a reader has a line but no turn")
  turn = @new_number()
  edit line = @lines[reader]
  var granted = 0
  while granted < share and not line.requests.is_empty() {
    edit request = line.requests[0]
    part = min(share - granted, request.ticket.count - request.granted)
    request.granted += part
    granted += part
    if request.granted == request.ticket.count { @filled.add(line.requests.remove(0).ticket) }
  }

  if line.requests.is_empty() {
    _ = @lines.swap_remove(reader)
  } else {
    line.turn = turn
    _ = @turns.put(turn, reader)
  }

  @promised += granted
  granted
}

// Tickets and turns are numbered from one counter.
fn Shares.new_number(edit self) -> Size {
  @next_number += 1
  @next_number
}

// Searches by halves, since a line is in the order of its tickets' numbers.
fn Line.find(self, ticket: Ticket) -> Size? {
  var low = 0, high = @requests.size
  while low < high {
    middle = (low + high) / 2
    if @requests[middle].ticket.number < ticket.number { low = middle + 1 } else { high = middle }
  }

  if @requests.get(low)?.ticket == ticket { low } else { none }
}
