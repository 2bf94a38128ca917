// Reads the board, and turns the windows that pass into bytes. Nothing here waits, so it suits
// a program that has its own loop, and no need to share the bytes.

pub module

import ./board { Board, power_bit, ready_bit }
import ./extract { extract }
import ./history { Reading }
import ./screening { is_clean, screen }
import ./source { OffHealth, Source, has_moved_on, has_remembered, is_flushed, is_reset }
import ./window { Window, window_words }

pub type Fault = screening.Fault
pub type Health = source.Health
pub type State = source.State

// Why a number couldn't be retired.
pub data NoSuchSource { number: Int }

NoSuchSource is Shown {
  fn text(self) -> Text { "the board has no source {@number}" }
}

// What a pool's driver has to do before its next round. Retiring and reinstating are both resets,
// so only a source's latest one matters.
internal data Orders { resets: Map<Int, OffHealth> = Map(), flush: Bool = false }

// It's unique because a copy would release the same quarantined windows again. Use one for each
// board.
pub unique type Driver { sources: List<Source> }

// Turns every source off, so that each starts afresh at the first poll.
pub fn Driver.new() -> Driver uses Board {
  claim last Board.source_count returned count and result.sources.size == count
  claim every source in result.sources { source.held is none and not source.wants_power() }
  claim switched_off(result.sources.size)

  count = Board.source_count()
  for number in 0..count { Board.write_control(number, 0) }
  Driver { sources: List.filled(count, Source.new()) }
}

// Runs one round, which tests a window of 4,096 samples from each running source, and restarts
// those that fail. Returns the bytes that left quarantine, which may be none.
pub fn Driver.poll(edit self) -> List<u8> uses Board {
  claim last judge returned bytes and result == bytes
  claim before judge(_, judged) { last readings_of returned fresh and judged == fresh }
  claim judge.calls.size == 1

  // The round is read and judged for the driver's own sources.
  claim read_round.calls.size == 1
  claim before read_round(given) { given == old @sources }
  claim before readings_of(given, windows) {
    given == old @sources and last read_round returned fresh and windows == fresh
  }

  claim last readings_of returned fresh
    and result == output_of(old @sources, fresh, @sources.size)
    and all_moved_on(old @sources, @sources, fresh)

  // Each source that starts or ends a rest is switched off or on to match, and no other is touched.
  claim @sources.size == old @sources.size
  claim every number, source in @sources {
    (Board.write_control(number) called)
      == (source.wants_power() != (old @sources)[number].wants_power())
  }

  claim every Board.write_control(number, value) returned _ {
    @sources.get(number) is some(source)
      and value == if source.wants_power() { power_bit } else { 0 }
  }

  // A retired source is never switched on.
  claim every Board.write_control(number, _) returned _ {
    (old @sources).get(number) is some(source) and source.health.state is not :retired
  }

  readings = readings_of(@sources, read_round(@sources))
  had_power = @sources.map(source => source.wants_power())
  bytes = judge(edit @sources, readings)
  for number, source in @sources {
    if source.wants_power() != had_power[number] {
      Board.write_control(number, if source.wants_power() { power_bit } else { 0 })
    }
  }

  bytes
}

// Returns the health of each source, in the board's order.
pub fn Driver.health(self) -> List<Health> { @sources.map(source => source.health) }

// Switches a source off until it's reinstated, and discards its window in quarantine. Does nothing
// if it's already retired.
pub fn Driver.retire(edit self, number: Int) fails NoSuchSource uses Board {
  claim fails == not (0 <= number < old @sources.size)
  claim keeps_others(old @sources, @sources, number)
  claim if (old @sources).get(number) is some(was) {
    if was.health.state is :retired {
      @sources[number] == was
    } else {
      is_reset(was, @sources[number], Health { ..was.health, state: :retired })
        and if was.wants_power() { Board.write_control(number, 0) called }
    }
  }

  claim every Board.write_control(written, value) returned _ { written == number and value == 0 }

  health = @sources.get(number)?.health else fail NoSuchSource { number }
  if health.state is not :retired { @reset(number, Health { ..health, state: :retired }) }
}

// Has a retired source start as on a new driver, though it keeps its count of failures and its last
// fault. Does nothing for any other number.
pub fn Driver.reinstate(edit self, number: Int) {
  claim keeps_others(old @sources, @sources, number)
  claim if (old @sources).get(number) is some(was) {
    if was.health.state is :retired {
      is_reset(was, @sources[number], Health { ..was.health, state: :resting })
    } else {
      @sources[number] == was
    }
  }

  edit source = @sources.get(number) else return
  if source.health.state is :retired { source.reset(Health { ..source.health, state: :resting }) }
}

// Discards the windows in quarantine, so that no later poll returns a bit captured before now.
pub fn Driver.flush(edit self) {
  claim @sources.size == old @sources.size
  claim every number, source in @sources { is_flushed((old @sources)[number], source) }

  for edit source in @sources { source.flush() }
}

// Carries out the orders, apart from those for numbers that the board lacks.
internal fn Driver.obey(edit self, orders: Orders) uses Board {
  claim @sources.size == old @sources.size
  claim every number, source in @sources {
    was = (old @sources)[number]
    match orders.resets.get(number) {
      some(health) => is_reset(was, source, health)
        and if was.wants_power() { Board.write_control(number, 0) called }
      none => if orders.flush { is_flushed(was, source) } else { source == was }
    }
  }

  claim every Board.write_control(number, value) returned _ {
    orders.resets.has(number) and value == 0
  }

  for number in 0..@sources.size {
    invariant every i, source in @sources {
      was = (old @sources)[i]
      if i < number and orders.resets.get(i) is some(health) {
        is_reset(was, source, health) and if was.wants_power() { Board.write_control(i, 0) called }
      } else {
        source == was
      }
    }

    if orders.resets.get(number) is some(health) { @reset(number, health) }
  }

  if orders.flush { @flush() }
}

// Turns every source off, and discards what's in quarantine.
pub fn Driver.stop(take self) uses Board {
  claim switched_off(old @sources.size)

  for number in 0..@sources.size { Board.write_control(number, 0) }
}

// Switches a source off, and gives it this health.
fn Driver.reset(edit self, number: Size, health: OffHealth) {
  if @sources[number].wants_power() { Board.write_control(number, 0) }
  @sources[number].reset(health)
}

spec fn keeps_others(before: [Source], after: [Source], number: Int) -> Bool {
  before.size == after.size
    and every other, source in after { other == number or source == before[other] }
}

// Each of the first `count` sources has been switched off, and none has been switched on.
spec fn switched_off(count: Int) -> Bool {
  (every number in 0..count { Board.write_control(number) called })
    and every Board.write_control(_, value) returned _ { value == 0 }
}

// Reads the sources in step, so that the same position in each window is the same moment.
fn read_round(sources: [Source]) -> List<Window?> {
  claim before Board.read_data(source) {
    last Board.read_status(asked) returned status and asked == source and (status & ready_bit) != 0
  }

  // Each source is asked once after each capture.
  claim Board.capture.calls.size == window_words
  claim Board.read_status.calls.size == window_words * sources.size
  claim before Board.capture() {
    Board.read_status.calls.size == Board.capture.calls.size * sources.size
  }

  claim before Board.read_status(source) {
    source < sources.size
      and Board.read_status.calls.size == (Board.capture.calls.size - 1) * sources.size + source
  }

  // A source has a window if and only if it's on and never missed a capture.
  claim result.size == sources.size
  claim every number, window in result {
    (window is not none) == (sources[number].wants_power() and was_always_ready(number))
  }

  // A window is all that its source's data register gave, in order, and nothing else.
  claim every number, window in result {
    if window is some(words) { words[..] == words_from(number, Board.read_data.calls) }
  }

  blank: Window? = [u64(0); window_words]
  var windows = sources.map(source => if source.wants_power() { blank } else { none })
  for word in 0..window_words {
    invariant Board.read_status.calls.size == word * sources.size
    invariant windows.size == sources.size
    invariant every i in 0..sources.size {
      (windows[i] is not none) == (sources[i].wants_power() and was_always_ready(i))
    }

    invariant every i in 0..sources.size {
      if windows[i] is some(words) { words[..word] == words_from(i, Board.read_data.calls) }
    }

    Board.capture()
    for number in 0..sources.size {
      invariant Board.read_status.calls.size == word * sources.size + number
      invariant every i in 0..sources.size {
        (windows[i] is not none) == (sources[i].wants_power() and was_always_ready(i))
      }

      invariant every i in 0..sources.size {
        if windows[i] is some(words) {
          words[..word + Int(i < number)] == words_from(i, Board.read_data.calls)
        }
      }

      if (Board.read_status(number) & ready_bit) != 0 {
        samples = Board.read_data(number)
        if edit windows[number] is some(words) { words[word] = samples }
      } else {
        windows[number] = none
      }
    }
  }

  windows
}

spec fn was_always_ready(source: Int) -> Bool {
  every Board.read_status(asked) returned status { asked != source or (status & ready_bit) != 0 }
}

spec fn words_from(source: Int, reads: [CallOf<Board.read_data>]) -> [u64] {
  reads.filter(call => call.args.source == source).map(call => call.result else 0)
}

// Puts each source's history beside its new window.
fn readings_of(sources: [Source], windows: [Window?]) -> List<Reading> {
  require windows.size == sources.size

  claim result.size == sources.size
  claim every number, reading in result {
    reading.window == windows[number] and reading.history == sources[number].history
  }

  List.filled_by(sources.size, number => Reading {
    window: windows[number],
    history: sources[number].history,
  })
}

// Tests the round's readings, and moves each source on.
fn judge(edit sources: [Source], readings: [Reading]) -> List<u8> {
  require readings.size == sources.size

  // Every byte comes from a window that was in quarantine.
  claim result == output_of(old sources, readings, sources.size)
  claim all_moved_on(old sources, sources, readings)

  faults = screen(readings)
  var bytes = List<u8>()
  for number in 0..sources.size {
    if sources[number].advance(readings[number].window, faults[number]) is some(released) {
      bytes.append(extract(released))
    }
  }

  bytes
}

// Each source has been given its own verdict. Only a window that has just passed is in quarantine
// now, so none is released twice.
spec fn all_moved_on(before: [Source], after: [Source], readings: [Reading]) -> Bool {
  before.size == after.size and readings.size == after.size and every number, source in after {
    passed = is_clean(readings, number)
    has_moved_on(before[number], source, passed)
      and has_remembered(before[number], source, readings[number].window)
      and source.held
        == if passed and before[number].wants_power() { readings[number].window } else { none }
  }
}

// What the first `count` sources output in a round: the quarantined window of each that's healthy,
// if its new one is clean.
spec fn output_of(sources: [Source], readings: [Reading], count: Int) -> [u8] {
  source = sources.get(count - 1) else return []
  earlier = output_of(sources, readings, count - 1)
  if source.health.state is :healthy
      and is_clean(readings, count - 1)
      and source.held is some(held) {
    earlier + extract(held)
  } else {
    earlier
  }
}
