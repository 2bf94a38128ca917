// The pool's operations. Each is one step under its lock, and passes the work to the parts.

part of noise

// The type is unique because a copy would give the same bytes out again.
pub unique port type Reserve {
  stock: Stock,                         // The bytes, and the requests for them.
  controls: Controls = Controls.new(),  // What the operator has ordered.
  lookout: Lookout = Lookout.new(),     // The sources' health, and who watches for an outage.
  seat: Seat = Seat.new(),              // Which run drives the pool.
}
  // The stock's rules hold for whole operations too.
  claim every method { stock.keeps_rules(old @stock, @stock) }
  claim every method except [deposit] { stock.adds_no_byte(old @stock, @stock) }
  claim every method except [flush] { stock.sets_nothing_aside(old @stock, @stock) }
  claim every method except [take_available, flush] { stock.keeps_spare(old @stock, @stock) }
  claim every method except [finish, withdraw] { stock.keeps_open(old @stock, @stock) }

  // A round stays spoiled, and a flush stays due, until the driver takes its orders.
  claim every method except [take_orders] {
    (if old @controls.is_round_spoiled { @controls.is_round_spoiled })
      and if old @controls.due.flush { @controls.due.flush }
  }

  // A run has the pool until it ends.
  claim every method except [begin_run, end_run] { @seat.holder == old @seat.holder }

  // Short of an outage, a watch lasts as long as its request.
  claim every method except [finish, withdraw] {
    keeps_watches(old @lookout, @lookout, ended: none)
  }

// - `available`: the spare bytes, which a reader with no request waiting can have at once.
// - `sources`: in the board's order, or empty if the driver isn't running.
// - `retired`: the retired numbers in rising order, whether or not it's running.
pub data Status { available: Size, sources: List<Health>, retired: List<Int> = [] }

// What the pool has for a read. One that has `fail_in_outage` *meets* an outage if it's made during
// one, or is waiting when one begins. No other read ever does, and one that's filled gets its bytes
// anyway.
internal type Answer = filled(List<u8>) | met_outage | unfilled

spec fn Answer.bytes(self) -> List<u8>? {
  if self is :filled(bytes) { bytes } else { none }
}

spec fn Reserve.is_in_outage(self) -> Bool {
  claim result == every health in @status().sources { health.state is not :healthy }

  @lookout.is_in_outage()
}

// Makes an empty reserve, which keeps up to `capacity` bytes that nobody has asked for yet. A
// request may be larger than that.
pub fn Reserve.new(capacity: Size) -> Reserve uses tasks {
  claim result.stock.bytes.is_empty() and result.stock.is_settled()
  claim result.seat.holder is none

  Reserve { stock: Stock.new(capacity) }
}

pub fn Reserve.status(self) -> Status {
  Status { available: @stock.available(), sources: @lookout.sources, retired: @controls.retired() }
}

// Takes a source out of use until it's reinstated, in this run of the driver and later ones. It
// adds no more bytes, but those that are already here stay until a flush. While the status shows no
// sources, any number is accepted.
pub fn Reserve.retire(edit self, number: Int) fails NoSuchSource uses tasks {
  claim if succeeds { @is_retired(number) }
  claim if @is_retired(number) and not (old self).is_retired(number) { @controls.is_round_spoiled }

  @controls.retire(number, edit @lookout)
}

// Has a retired source start as on a new driver, though it keeps its count of failures and its last
// fault. Does nothing for any other number.
pub fn Reserve.reinstate(edit self, number: Int) uses tasks {
  @controls.reinstate(number, edit @lookout)
}

// Discards all that was captured before now: the spare bytes, those dealt to waiting requests, the
// windows in quarantine and any round that's under way. Returns how many spare and dealt bytes that
// was. Waiting requests go on waiting, and one that was already filled keeps its bytes.
pub fn Reserve.flush(edit self) -> Size uses tasks {
  claim stock.has_flushed(old @stock, @stock, result)
  claim @controls.is_round_spoiled and @controls.due.flush
  claim @is_in_outage() == (old self).is_in_outage()

  @controls.flush()
  @stock.flush()
}

internal fn Reserve.is_retired(self, number: Int) -> Bool { @controls.is_retired(number) }

// Returns false if the pool already has a driver. That's one call of the pool, or two cores could
// both find that it has none.
internal fn Reserve.begin_run(edit self, id: RunId) -> Bool {
  claim result == (old @seat.holder is none)
  claim if result { @seat.holder == id } else { identical(self, old self) }

  @seat.occupy(id)
}

// Begins a round. The driver has to carry the orders out before it captures anything.
internal fn Reserve.take_orders(edit self) -> Orders {
  claim identical(result, old @controls.due)

  @controls.take_orders()
}

// Ends a round, and adds its output unless a control has spoiled it.
internal fn Reserve.deposit(edit self, bytes: [u8], take health: List<Health>) uses tasks {
  claim if old @controls.is_round_spoiled {
    identical(@stock, old @stock)
  } else {
    stock.has_deposited(old @stock, @stock, bytes)
  }

  @controls.report(health, edit @lookout)
  if not @controls.is_round_spoiled { @stock.deposit(bytes) }
}

// Does nothing for a run that was refused, or has already ended.
internal fn Reserve.end_run(edit self, id: RunId) uses tasks {
  claim if old @seat.holder == id { @seat.holder is none } else { identical(self, old self) }

  if @seat.vacate(id) { @controls.end_run(edit @lookout) }
}

internal fn Reserve.is_full(self) -> Bool { @stock.is_full() }

internal fn Reserve.is_low(self) -> Bool { @stock.is_low() }

internal fn Reserve.low_signal(self) -> Notify { @stock.low }

// Answers a read at once, from the spare bytes. That's one call of the pool, or the read could be
// refused though another core had just made its bytes spare, before an outage began.
internal fn Reserve.take_available(
  edit self,
  reader: Reader,
  count: Size,
  fail_in_outage: Bool,
) -> Answer uses tasks {
  claim stock.has_taken(old @stock, @stock, reader, count, result.bytes())
  claim result is :filled(_) or (result is :met_outage) == (fail_in_outage and @is_in_outage())
  claim if not fail_in_outage { Lookout.is_in_outage never called }

  if @stock.take_available(reader, count) is some(bytes) { return :filled(bytes) }
  if fail_in_outage and @lookout.is_in_outage() { :met_outage } else { :unfilled }
}

// The ticket's signal is woken when the request is filled, or meets an outage.
internal fn Reserve.request(
  edit self,
  reader: Reader,
  count: Size,
  fail_in_outage: Bool = false,
) -> Ticket uses tasks {
  claim result.reader == reader and result.count == count
  claim result.waiter.fail_in_outage == fail_in_outage
  claim stock.has_requested(old @stock, @stock, result)
  claim @lookout.has_met_outage(result) == (fail_in_outage and @is_in_outage())
  claim if not fail_in_outage { Lookout.is_in_outage never called }

  ticket = @stock.request(reader, count, Waiter { signal: Notify.new(), fail_in_outage })
  @lookout.watch(ticket)
  ticket
}

// Whether the request's read can stop waiting.
internal fn Reserve.has_answer(self, ticket: Ticket) -> Bool {
  claim if not ticket.waiter.fail_in_outage { Lookout.is_watching never called }

  @stock.is_filled(ticket) or @lookout.has_met_outage(ticket)
}

// Collects a request if it has been filled, and otherwise withdraws it, so nothing of it is left
// either way. That's one call of the pool, or another core could spend the spare bytes on a read
// that's about to be refused.
internal fn Reserve.finish(edit self, ticket: Ticket) -> Answer uses tasks {
  claim stock.has_finished(old @stock, @stock, ticket, result.bytes())
  claim result is :filled(_) or (result is :met_outage) == (old @lookout).has_met_outage(ticket)
  claim if not ticket.waiter.fail_in_outage { Lookout.is_watching never called }
  claim not @lookout.is_watching(ticket) and keeps_watches(old @lookout, @lookout, ended: ticket)

  met_outage = @lookout.has_met_outage(ticket)
  @lookout.end_watch(ticket)
  if @stock.finish(ticket) is some(bytes) { return :filled(bytes) }
  if met_outage { :met_outage } else { :unfilled }
}

// Gives a request up, even if it has been filled. Does nothing if it has ended already.
internal fn Reserve.withdraw(edit self, ticket: Ticket) uses tasks {
  claim stock.has_withdrawn(old @stock, @stock, ticket)
  claim not @lookout.is_watching(ticket) and keeps_watches(old @lookout, @lookout, ended: ticket)

  @lookout.end_watch(ticket)
  @stock.withdraw(ticket)
}
