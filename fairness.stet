// What a fair share is, and why taking turns gives one.

part of shares

// While I wait, another reader gets at most one byte more than I do. That's only if it was ahead of
// me, and then it goes behind me, so its lead can't grow from one deal to the next.
pub spec fn is_fair(before: Shares, after: Shares) -> Bool {
  opaque
  every me: Reader {
    if after.lines.has(me) {
      before.lines.has(me) and every other: Reader {
        got(before, after, other) + Int(after.is_ahead(other, me))
          <= got(before, after, me) + Int(before.is_ahead(other, me))
      }
    }
  }
}

// Nobody has moved ahead of a reader who was waiting.
spec fn keeps_places(before: Shares, after: Shares) -> Bool {
  every me: Reader {
    every other: Reader {
      if before.lines.has(me) and after.is_ahead(other, me) { before.is_ahead(other, me) }
    }
  }
}

spec fn got(before: Shares, after: Shares, reader: Reader) -> Int {
  before.wanted(reader) - after.wanted(reader)
}

spec fn Shares.wanted(self, reader: Reader) -> Int { @lines.get(reader)?.wanted() else 0 }

// Both readers are waiting, and the first one's turn comes sooner.
spec fn Shares.is_ahead(self, reader: Reader, other: Reader) -> Bool {
  @lines.get(reader) is some(first)
    and @lines.get(other) is some(second)
    and first.turn < second.turn
}

// The rest is for the proof.

spec fn Shares.next_reader(self) -> Reader { @turns.entries().first()?.value else 0 }

// The next reader got its share and went to the back, or needed no more. Nobody else moved.
spec fn took_turn(before: Shares, after: Shares, share: Int) -> Bool {
  reader = before.next_reader()
  before.lines.has(reader)
    and after.wanted(reader) == max(before.wanted(reader) - share, 0)
    and after.next_number > before.next_number
    and (if after.lines.get(reader) is some(line) { line.turn == after.next_number })
    and every other: Reader {
      other == reader
        or (not before.is_ahead(other, reader)
          and identical(after.lines.get(other), before.lines.get(other)))
    }
}

spec fn Shares.is_due_by(self, reader: Reader, mark: Int) -> Bool {
  @lines.get(reader) is some(line) and line.turn <= mark
}

// How many readers have a turn that's numbered up to `mark`.
spec fn Shares.due_by(self, mark: Int) -> Int { @lines.values().count(line => line.turn <= mark) }

// Each reader is as it was at the start, or has had one share and is behind those who haven't.
spec fn is_partway_round(start: Shares, now: Shares, share: Int) -> Bool {
  mark = start.next_number
  (every reader: Reader {
    if now.is_due_by(reader, mark) {
      identical(now.lines.get(reader), start.lines.get(reader))
    } else {
      now.wanted(reader) == max(start.wanted(reader) - share, 0)
    }
  })
    and every reader: Reader {
      every other: Reader {
        if now.lines.has(reader) and now.lines.has(other) and not now.is_due_by(reader, mark) {
          start.is_ahead(reader, other)
            == (now.is_due_by(other, mark) or now.is_ahead(reader, other))
        }
      }
    }
}

proof fn first_is_due(shares: Shares, mark: Int) {
  claim (shares.due_by(mark) > 0) == shares.is_due_by(shares.next_reader(), mark)

  proof shares.turns.is_ascending_when_valid()
  prove every _, line in shares.lines {
    shares.turns.entries().first() is some(first) and first.key <= line.turn
  }
}

proof fn round_goes_on(start: Shares, before: Shares, after: Shares, share: Size) {
  require is_partway_round(start, before, share) and took_turn(before, after, share)
  require before.next_number >= start.next_number
  require before.is_due_by(before.next_reader(), start.next_number)

  claim is_partway_round(start, after, share)
}

proof fn round_is_fair(start: Shares, end: Shares, share: Size) {
  require is_partway_round(start, end, share) and end.due_by(start.next_number) == 0

  claim is_fair(start, end)
}

proof fn one_byte_is_fair(before: Shares, after: Shares) {
  require took_turn(before, after, 1)

  claim is_fair(before, after)
}

proof fn fairness_adds_up(first: Shares, second: Shares, third: Shares) {
  require is_fair(first, second) and is_fair(second, third)

  claim is_fair(first, third)
}
