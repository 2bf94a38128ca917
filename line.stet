// One reader's unfilled requests.

part of shares

type Request { ticket: Ticket, granted: Size = 0 }

// The requests are oldest first. They're boxed because one that gives up in the middle of a long
// line moves all those on one side of it.
type Line { turn: Size, requests: Deque<Box<Request>> }
  claim every request in @requests.items() { request.granted < request.ticket.count }
  claim is_oldest_first(@requests.items())

spec fn is_oldest_first(requests: [Box<Request>]) -> Bool {
  every j in 0..requests.size {
    every i in 0..j { requests[i].ticket.number < requests[j].ticket.number }
  }
}

spec fn Line.has(self, ticket: Ticket) -> Bool { has_ticket(@requests.items(), ticket) }

spec fn has_ticket(requests: [Box<Request>], ticket: Ticket) -> Bool {
  any request in requests { request.ticket == ticket }
}

spec fn Line.granted(self) -> Int { @requests.items().sum(request => request.granted) }

// The bytes that would fill all of its requests.
spec fn Line.wanted(self) -> Int {
  claim result >= 0 and (result == 0) == (@requests.size == 0)

  @requests.items().sum(request => request.ticket.count - request.granted)
}

spec fn lost_only_oldest(before: Line, after: Line) -> Bool {
  every gone: Ticket {
    every kept: Ticket {
      if before.has(gone) and not after.has(gone) and after.has(kept) { gone.number < kept.number }
    }
  }
}

spec fn total_count(tickets: Set<Ticket>) -> Int { tickets.items().sum(entry => entry.key.count) }

// Grants up to `share` bytes, and moves the requests that they fill to `filled`. Returns how many
// were needed.
fn Line.grant(edit self, share: Size, edit filled: Set<Ticket>) -> Size {
  proved require every ticket: Ticket { not (@has(ticket) and filled.has(ticket)) }

  claim result == min(share, (old self).wanted()) and @wanted() == (old self).wanted() - result
  claim @turn == old @turn and lost_only_oldest(old self, self)
  claim total_count(filled) + @granted() == total_count(old filled) + (old self).granted() + result
  claim every ticket: Ticket {
    if @has(ticket) { (old self).has(ticket) }
  }

  claim every ticket: Ticket {
    filled.has(ticket)
      == ((old filled).has(ticket) or ((old self).has(ticket) and not @has(ticket)))
  }

  var granted = 0
  while granted < share and not @requests.is_empty() {
    invariant 0 <= granted <= share and @turn == old @turn
    invariant @wanted() == (old self).wanted() - granted and lost_only_oldest(old self, self)
    invariant total_count(filled) + @granted()
      == total_count(old filled) + (old self).granted() + granted
    invariant every ticket: Ticket {
      if @has(ticket) { (old self).has(ticket) }
    }

    invariant every ticket: Ticket {
      filled.has(ticket)
        == ((old filled).has(ticket) or ((old self).has(ticket) and not @has(ticket)))
    }

    (part, done) = @grant_first(share - granted)
    granted += part
    if done is some(ticket) { filled.add(ticket) }
  }

  granted
}

// Grants up to `share` bytes to the oldest request. Returns how many it needed, and its ticket if
// that filled it.
fn Line.grant_first(edit self, share: Size) -> (Size, Ticket?) {
  require not @requests.is_empty()

  claim result.0 <= share and @turn == old @turn and lost_only_oldest(old self, self)
  claim @wanted() == (old self).wanted() - result.0
  claim @granted() + (result.1?.count else 0) == (old self).granted() + result.0
  claim if result.1 is some(ticket) { (old self).has(ticket) }
  claim every ticket: Ticket {
    @has(ticket) == ((old self).has(ticket) and result.1 != ticket)
  }

  first = @requests[0]
  needed = first.ticket.count - first.granted
  if share >= needed { return (needed, @remove_at(0).ticket) }
  @requests[0].granted += share
  (share, none)
}

// Returns how many bytes its requests had been granted, and leaves them with none.
fn Line.take_back(edit self) -> Size {
  proved require @granted() <= max_size

  claim result == (old self).granted() and @granted() == 0 and @turn == old @turn
  claim @requests.size == old @requests.size
  claim every ticket: Ticket { @has(ticket) == (old self).has(ticket) }

  var granted = 0
  for at in 0..@requests.size {
    invariant granted >= 0 and granted + @granted() == (old self).granted()
    invariant every i in 0..at { @requests[i].granted == 0 }

    granted += replace(edit @requests[at].granted, 0)
  }

  granted
}

// Removes a request, if it's here, and returns what it had been granted.
fn Line.remove(edit self, ticket: Ticket) -> Size {
  claim @granted() == (old self).granted() - result and @turn == old @turn
  claim every other: Ticket { @has(other) == ((old self).has(other) and other != ticket) }

  at = @find(ticket) else return 0
  @remove_at(at).granted
}

fn Line.remove_at(edit self, at: Size) -> Request {
  require at < @requests.size

  claim result == (old @requests.items())[at] and @turn == old @turn
  claim @requests.items() == (old @requests.items()).without(at)
  claim every ticket: Ticket {
    @has(ticket) == ((old self).has(ticket) and ticket != result.ticket)
  }

  @requests.remove(at)
}

// Searches by halves, since a line is in the order of its tickets' numbers.
fn Line.find(self, ticket: Ticket) -> Size? {
  claim (result is not none) == @has(ticket)
  claim if result is some(at) { at < @requests.size and @requests[at].ticket == ticket }

  var low = 0, high = @requests.size
  while low < high {
    invariant every i in 0..low { @requests[i].ticket.number < ticket.number }
    invariant every i in high..@requests.size { @requests[i].ticket.number >= ticket.number }

    middle = (low + high) / 2
    if @requests[middle].ticket.number < ticket.number { low = middle + 1 } else { high = middle }
  }

  if @requests.get(low)?.ticket == ticket { low } else { none }
}
