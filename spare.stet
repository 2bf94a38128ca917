// Which waiting requests the reserve's spare bytes complete.

part of shares

// Readers by the number of their oldest request.
type Candidates = SortedMap<(Int, Reader), ()>

// Fills each reader's oldest request that `spare` bytes can complete, in the order in which they
// were made, until none is left. Returns those that it filled.
//
// It only tries the readers in `changed`, or each of a crowd that gives up would cost a look at all
// the rest. That's enough because the spare bytes never grow while anyone waits.
pub fn Shares.top_up(edit self, spare: Size) -> List<Ticket> {
  proved require @promised + spare <= max_size

  claim old @promised <= @promised <= old @promised + spare and only_completes(old self, self)
  claim @promised == old @promised or fills_a_request(old self, self)
  claim if (old self).has_noted(spare) { @can_complete_none(old @promised + spare - @promised) }
  claim only_serves_completable(old self, self, spare)
  claim before Shares.fill_oldest(now, reader) {
    if (old self).has_noted(spare) {
      now.is_first_completable(reader, old @promised + spare - now.promised)
    }
  }

  filled_before = @filled.size
  var left = spare, candidates: Candidates = SortedMap.new()
  for at, reader in @changed {
    invariant @are_current(candidates)
    invariant every i in 0..at { @is_nominated(@changed[i], left, candidates) }

    @nominate(reader, left, edit candidates)
  }

  while candidates.pop_first() is some(entry) {
    invariant 0 <= left <= spare and @promised + left == old @promised + spare
    invariant only_completes(old self, self) and @are_current(candidates)
    invariant keeps_open(old self, self) and keeps_closed(old self, self)
    invariant only_serves_completable(old self, self, spare)
    invariant left == spare or fills_a_request(old self, self)
    invariant if (old self).has_noted(spare) {
      every reader: Reader { @is_nominated(reader, left, candidates) }
    }

    (_, reader) = entry.key
    if @completable(reader, left) is not none {
      left -= @fill_oldest(reader)
      @nominate(reader, left, edit candidates)
    }
  }

  @changed = []
  @filled_since(filled_before)
}

// The number of the reader's oldest waiting request, if `spare` bytes cover what it lacks.
fn Shares.completable(self, reader: Reader, spare: Size) -> Size? {
  claim (result is not none) == @can_complete(reader, spare)
  claim if result is some(number) { number == @oldest_number(reader) }

  oldest = try @lines.get(reader)?.requests.first()
  if oldest.ticket.count - oldest.granted <= spare { oldest.ticket.number } else { none }
}

fn Shares.nominate(self, reader: Reader, spare: Size, edit candidates: Candidates) {
  proved require @are_current(candidates)

  claim @are_current(candidates) and @is_nominated(reader, spare, candidates)
  claim every key: (Int, Reader) {
    if (old candidates).has(key) { candidates.has(key) }
  }

  if @completable(reader, spare) is some(number) { _ = candidates.put((number, reader), ()) }
}

// Grants the reader's oldest request all that it lacks, and returns how much that was. It doesn't
// cost the reader its turn.
fn Shares.fill_oldest(edit self, reader: Reader) -> Size {
  proved require @can_complete(reader, max_size - @promised)

  claim (old self).oldest(reader) is some(request)
    and result == request.ticket.count - request.granted
    and @is_filled(request.ticket)
    and not (old self).is_filled(request.ticket)
  claim result > 0 and @promised == old @promised + result and only_completes(old self, self)
  claim got(old self, self, reader) == result
  claim every other: Reader {
    other == reader or identical(@lines.get(other), (old @lines).get(other))
  }

  edit line = @lines[reader]
  oldest = line.remove_at(0)
  if line.requests.is_empty() {
    _ = @turns.remove(line.turn)
    _ = @lines.swap_remove(reader)
  }

  lacking = oldest.ticket.count - oldest.granted
  @filled.add(oldest.ticket)
  @promised += lacking
  lacking
}

spec fn Shares.oldest(self, reader: Reader) -> Request? {
  @lines.get(reader)?.requests.items().first()
}

spec fn Shares.can_complete(self, reader: Reader, spare: Int) -> Bool {
  @oldest(reader) is some(oldest) and oldest.ticket.count - oldest.granted <= spare
}

pub spec fn Shares.can_complete_none(self, spare: Int) -> Bool {
  every reader: Reader { not @can_complete(reader, spare) }
}

// No request that `spare` bytes can complete was made before this reader's.
spec fn Shares.is_first_completable(self, reader: Reader, spare: Int) -> Bool {
  @can_complete(reader, spare) and every other: Reader {
    if @can_complete(other, spare) { @oldest_number(reader) <= @oldest_number(other) }
  }
}

spec fn Shares.oldest_number(self, reader: Reader) -> Int { @oldest(reader)?.ticket.number else 0 }

// Whoever `spare` bytes could serve is in `changed`.
pub spec fn Shares.has_noted(self, spare: Int) -> Bool {
  every reader: Reader {
    if @can_complete(reader, spare) { @changed.has(reader) }
  }
}

spec fn notes_changes(before: Shares, after: Shares) -> Bool {
  every reader: Reader {
    if after.lines.has(reader) and not after.changed.has(reader) {
      not before.changed.has(reader) and after.oldest(reader) == before.oldest(reader)
    }
  }
}

// A request that's still waiting has just what it had, and its reader has kept its turn.
pub spec fn only_completes(before: Shares, after: Shares) -> Bool {
  every reader, line in after.lines {
    before.lines.get(reader) is some(earlier)
      and line.turn == earlier.turn
      and every request in line.requests.items() { earlier.requests.items().has(request) }
  }
}

// A reader gets nothing unless `spare` bytes could complete its oldest request. If no other's could
// be, it gets all the bytes that are spent.
spec fn only_serves_completable(before: Shares, after: Shares, spare: Int) -> Bool {
  (every reader: Reader {
    before.can_complete(reader, spare)
      or identical(after.lines.get(reader), before.lines.get(reader))
  })
    and every reader: Reader {
      if every other: Reader { other == reader or not before.can_complete(other, spare) } {
        got(before, after, reader) == after.promised - before.promised
      }
    }
}

// The rest is for the proof.

spec fn Shares.are_current(self, candidates: Candidates) -> Bool {
  candidates.is_valid() and every key: (Int, Reader) {
    if candidates.has(key) { key.0 == @oldest_number(key.1) }
  }
}

spec fn Shares.is_nominated(self, reader: Reader, spare: Int, candidates: Candidates) -> Bool {
  if @can_complete(reader, spare) { candidates.has((@oldest_number(reader), reader)) }
}

// If the spare bytes could complete nothing before a request was made, they only go to that one.
pub proof fn serves_newcomer(
  start: Shares,
  asked: Shares,
  end: Shares,
  ticket: Ticket,
  spare: Size,
) {
  spec spent = end.promised - asked.promised

  require start.can_complete_none(spare) and joins_line(start, asked, ticket)
  require only_serves_completable(asked, end, spare) and keeps_open(asked, end)
  require end.can_complete_none(spare - spent)

  claim end.is_filled(ticket) == (ticket.count <= spare and not start.has_line(ticket.reader))
  claim spent == if end.is_filled(ticket) { ticket.count } else { 0 }

  spec reader = ticket.reader
  prove every other: Reader { other == reader or not asked.can_complete(other, spare) }
  prove asked.can_complete(reader, spare) == (ticket.count <= spare and not start.has_line(reader))
  prove got(asked, end, reader) == spent
  prove if asked.can_complete(reader, spare) { not end.lines.has(reader) }
}
