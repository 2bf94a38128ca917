// Which waiting requests the reserve's spare bytes complete.

part of shares

// Readers by the number of their oldest request.
type Candidates = SortedMap<(Int, Reader), ()>

// Fills each reader's oldest request that `spare` bytes can complete, in the order in which they
// were made, until none is left. Returns those that it filled.
//
// It only tries the readers in `changed`, or each of a crowd that gives up would cost a look at all
// the rest. That's enough because the spare bytes never grow while anyone waits.
pub fn Shares.top_up(edit self, spare: Size) -> List<Ticket> {
  proved require @promised + spare <= max_size

  filled_before = @filled.size
  var left = spare, candidates: Candidates = SortedMap.new()
  for reader in @changed { @nominate(reader, left, edit candidates) }
  while candidates.pop_first() is some(entry) {
    (_, reader) = entry.key
    if @completable(reader, left) is not none {
      left -= @fill_oldest(reader)
      @nominate(reader, left, edit candidates)
    }
  }

  @changed = []
  @filled_since(filled_before)
}

// The number of the reader's oldest waiting request, if `spare` bytes cover what it lacks.
fn Shares.completable(self, reader: Reader, spare: Size) -> Size? {
  oldest = try @lines.get(reader)?.requests.first()
  if oldest.ticket.count - oldest.granted <= spare { oldest.ticket.number } else { none }
}

fn Shares.nominate(self, reader: Reader, spare: Size, edit candidates: Candidates) {
  if @completable(reader, spare) is some(number) { _ = candidates.put((number, reader), ()) }
}

// Grants the reader's oldest request all that it lacks, and returns how much that was. It doesn't
// cost the reader its turn.
fn Shares.fill_oldest(edit self, reader: Reader) -> Size {
  edit line = @lines[reader]
  oldest = line.remove_at(0)
  if line.requests.is_empty() {
    _ = @turns.remove(line.turn)
    _ = @lines.swap_remove(reader)
  }

  lacking = oldest.ticket.count - oldest.granted
  @filled.add(oldest.ticket)
  @promised += lacking
  lacking
}
