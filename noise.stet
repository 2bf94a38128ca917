// A driver for a board of noise sources, which tests their bits and shares out the good ones.
//
// Provide a `board.Board` and a `Pool`, keep `run` going in one task, and call `read` from any
// others. A program with a loop of its own can poll a `driver.Driver` instead.

pub module

part reserve

import tasks { Notify }
import ./board { Board, power_bit }
import ./controls { Controls }
import ./driver { Driver, Health, Orders }
import ./lookout { Lookout, keeps_watches }
import ./seat { RunId, Seat }
import ./shares { Ticket, Waiter }
import ./stock { Stock }

pub type NoSuchSource = driver.NoSuchSource
pub type Reader = shares.Reader

// Provide it with `Reserve.new(capacity)`. Readers on several cores can share one.
pub locked port Pool = Reserve

// Why a read gave no bytes. `canceled` includes a deadline of the caller's task.
pub type ReadError = timed_out | canceled | no_healthy_source

ReadError is Shown {
  fn text(self) -> Text {
    match self {
      :timed_out => "not enough random bytes were ready in time"
      :canceled => "the wait for random bytes was canceled"
      :no_healthy_source => "no noise source is healthy"
    }
  }
}

// If a read's task is stopped before it can finish, its share still goes back to the other readers.
unique type Waiting { ticket: Ticket } cleanup Pool.withdraw(ticket)

// Waits until the pool has an answer or time runs out, and ends the request.
fn Waiting.finish(take self, timeout: Duration) -> Answer {
  _ = @ticket.waiter.signal.wait_until(timeout, () => Pool.has_answer(@ticket))
  answer = Pool.finish(@ticket)
  @cancel_cleanup()
  answer
}

// Returns exactly `count` random bytes, or fails and gives none. If the reserve doesn't have
// them, or the reader already has a request waiting, it waits for up to `timeout`, which may be
// `0s` or `forever`. Waiting readers get equal shares of the driver's output, and each one's
// requests are filled in order.
//
// With `fail_in_outage`, it fails with `:no_healthy_source` rather than wait while the status shows
// no healthy source. That includes a run's first rounds, so leave it off for a program's first
// read.
//
// A refusal lets other tasks run, so it's safe to retry at once.
pub fn read(
  reader: Reader,
  count: Size,
  timeout: Duration,
  fail_in_outage: Bool = false,
) -> List<u8> fails ReadError uses Pool, tasks {
  // The result is what the reserve handed out for a request of this size.
  claim if succeeds {
    (last Pool.take_available(asker, asked) returned :filled(bytes)
        and (asker, asked) == (reader, count)
        and result == bytes)
      or (last Pool.finish(ticket) returned :filled(bytes)
        and result == bytes
        and Pool.request(reader, count) returned ticket)
  }

  // A read never puts bytes back, and one that fails has taken none.
  claim never uses Pool.deposit
  claim if fails {
    not Pool.take_available returned :filled(_) and not Pool.finish returned :filled(_)
  }

  // A request isn't left to the cleanup, since another core could fill it before that runs.
  claim after Pool.request(_, _) returned ticket { Pool.finish(ticket) called }

  // A request is dealt bytes, so only a read that can wait may make one.
  claim before Pool.request(_, _) { timeout > 0s }

  // One that can wait doesn't time out without making a request.
  claim if fails :timed_out and timeout > 0s { Pool.request called }

  // The pool decides whether a read meets an outage, so it's told of the option.
  claim Pool.take_available called
  claim before Pool.take_available(_, _, option) { option == fail_in_outage }
  claim before Pool.request(_, _, option) { option == fail_in_outage }
  claim before Pool.finish(ticket) {
    any Pool.request(_, _) returned made { made == ticket }
  }

  // Only meeting an outage fails a read for one. If that's at once, it makes no request.
  claim if fails :no_healthy_source { has_met_outage() }
  claim if has_met_outage() { never fails :timed_out }
  claim if Pool.take_available returned :met_outage { Pool.request never called }

  match Pool.take_available(reader, count, fail_in_outage) {
    :filled(bytes) => return bytes
    _ if tasks.is_canceled() => refuse(:canceled)
    :met_outage => refuse(:no_healthy_source)
    :unfilled => if timeout <= 0s { refuse(:timed_out) }
  }

  waiting = Waiting { ticket: Pool.request(reader, count, fail_in_outage) }
  match waiting.finish(timeout) {
    :filled(bytes) => bytes
    _ if tasks.is_canceled() => fail :canceled
    :met_outage => fail :no_healthy_source
    :unfilled => fail :timed_out
  }
}

spec fn has_met_outage() -> Bool {
  Pool.take_available returned :met_outage or Pool.finish returned :met_outage
}

// Fails a read that hasn't waited. Tasks only switch at a wait, so without this one, a reader who
// retries at once would keep a driver on its core from ever running.
fn refuse(error: ReadError) -> never fails ReadError {
  _ = tasks.yield_now()
  fail error
}

// However a run ends, even if its task is stopped, the pool no longer shows its sources, and
// another run may start.
unique type Run { id: RunId } cleanup Pool.end_run(id)

// Takes the pool, for as long as the result lives.
fn Run.begin() -> Run {
  // This is made first, so that no stop can come between taking the pool and arranging to leave it.
  this_run = Run { id: Notify.new() }
  if not Pool.begin_run(this_run.id) { panic("this pool already has a driver") }
  this_run
}

// The driver only hears of a retirement between rounds. This keeps the round that's under way from
// ending that source's rest by switching it on.
type Interlock {}

Interlock is Board {
  forward source_count, capture, read_status, read_data

  fn write_control(self, source: Size, value: u32) {
    if (value & power_bit) == 0 or not Pool.is_retired(source) {
      Board.write_control(source, value)
    }
  }
}

// Drives the board and fills the pool, until its task is canceled. Then it turns the sources off.
//
// It polls without a break while bytes are wanted and coming. Otherwise it waits for `pause`
// between rounds, so the sources go on being tested and restarted when nobody is reading.
//
// It panics at once if another run on the same pool hasn't ended.
pub fn run(pause: Duration = 10ms) uses Pool, Board, tasks {
  // It only uses the board or feeds the pool while it's the pool's driver.
  claim before Driver.new() { is_driving() }
  claim before Pool.take_orders() { is_driving() }
  claim before Driver.poll(_) { is_driving() }
  claim before Pool.deposit(_, _) { is_driving() }
  claim before Driver.stop(_) { is_driving() }
  claim never uses Board except [Driver.new, Driver.obey, Driver.poll, Driver.stop]

  // Only what a poll returned goes into the pool, and only once.
  claim before Pool.deposit(bytes, _) {
    last Driver.poll returned polled
      and bytes == polled
      and Pool.deposit.calls.size + 1 == Driver.poll.calls.size
  }

  // Each round begins by taking the pool's orders and carrying them out, and its bytes are
  // deposited before any more are taken.
  claim before Driver.poll(_) {
    last Pool.take_orders returned orders
      and last Driver.obey(_, obeyed) returned _
      and identical(obeyed, orders)
      and Driver.obey.calls.size == Driver.poll.calls.size + 1
      and Pool.take_orders.calls.size == Driver.poll.calls.size + 1
  }

  claim before Pool.deposit(_, _) { Pool.take_orders.calls.size == Driver.poll.calls.size }

  // It ends by turning the sources off.
  claim Driver.stop called
  claim before Driver.poll(_) { Driver.stop never called }

  _this_run = Run.begin()
  var running = Driver.new()
  while tasks.yield_now() {
    invariant Driver.obey.calls.size == Driver.poll.calls.size
    invariant Pool.take_orders.calls.size == Driver.poll.calls.size

    are_bytes_coming = run_round(edit running)
    pause_if_idle(are_bytes_coming, pause)
  }

  running.stop()
}

spec fn is_driving() -> Bool { Pool.begin_run returned true and Pool.end_run never called }

// Returns whether bytes are coming.
fn run_round(edit running: Driver) -> Bool {
  orders = Pool.take_orders()
  running.obey(orders)
  bytes = with Board = Interlock {} { running.poll() }
  Pool.deposit(bytes, running.health())

  // The round after a flush gives nothing, though bytes are still coming.
  is_refilling = orders.flush and running.health().any(health => health.state is :healthy)
  is_refilling or not bytes.is_empty()
}

// A reader can cut the pause short, but only if another round would give it something.
fn pause_if_idle(are_bytes_coming: Bool, pause: Duration) {
  if not are_bytes_coming {
    _ = tasks.sleep(pause)
  } else if Pool.is_full() {
    _ = Pool.low_signal().wait_until(pause, () => Pool.is_low())
  }
}
