// The life of one source: its quarantine, and its restarts and probation after a failure.
//
// Time is counted in rounds, each of which reads one window from every source.

import ./history { History }
import ./screening { Fault }
import ./window { Window }

// A source that has been powered on has this many rounds to give a whole window.
const start_rounds = 16

// Then this many windows in a row have to pass before any is used.
const probation_windows = 4

// The rest after a failure doubles each time, until the source has had a long healthy spell.
const first_rest_rounds = 1
const max_rest_rounds = 256
const forgiveness_rounds = 256

// - `resting`: powered off.
// - `starting`: powered on, but it hasn't given a whole window yet.
// - `on_probation`: tested, but not used.
// - `healthy`: tested and used.
// - `retired`: powered off, until an operator reinstates it.
pub type State = resting | starting | on_probation | healthy | retired

pub data Health { state: State = :resting, failures: Size = 0, last_fault: Fault? = none }

// The health of a source that an operator has just retired or reinstated.
pub type OffHealth = Health where it.state is :resting | :retired

type Rest = Int where first_rest_rounds <= it <= max_rest_rounds

pub type Source {
  pub readonly health: Health = Health {},

  // The quarantine. It has the last window, which passed, until the next one has passed too.
  pub readonly held: Window? = none,

  // This outlasts a failure, since another source may yet copy what this one gave.
  pub readonly history: History = History {},

  rounds_in_state: Size = 0,
  rest: Rest = first_rest_rounds,
  next_rest: Rest = first_rest_rounds,
}

// The source is off, and starts after one round.
pub fn Source.new() -> Source {
  claim result.held is none and result.health.state is :resting

  Source {}
}

pub fn Source.wants_power(self) -> Bool { @health.state is not (:resting | :retired) }

// Makes the source as a new one is, but for its health and its history.
pub fn Source.reset(edit self, health: OffHealth) {
  claim is_reset(old self, self, health)

  self = Source { health, history: @history }
}

// The quarantine is empty, and the rests begin again at one round.
pub spec fn is_reset(before: Source, after: Source, health: Health) -> Bool {
  after.health == health
    and after.held is none
    and after.history == before.history
    and (after.rounds_in_state, after.rest, after.next_rest) == (0, 1, 1)
}

// Empties the quarantine, and changes nothing else.
pub fn Source.flush(edit self) {
  claim is_flushed(old self, self)

  @held = none
}

pub spec fn is_flushed(before: Source, after: Source) -> Bool {
  after == Source { ..before, held: none }
}

// The windows that have passed in a row, as far as probation counts them.
spec fn Source.passes(self) -> Int {
  claim (result == 4) == (@health.state is :healthy)

  match @health.state {
    :resting | :starting | :retired => 0
    :on_probation => min(1 + @rounds_in_state, 3)
    :healthy => 4
  }
}

spec fn Source.rounds_until_restart(self) -> Int {
  claim 0 <= result <= 256 and (result == 0) == (@health.state is not :resting)

  if @health.state is :resting { max(@rest - @rounds_in_state, 1) } else { 0 }
}

// What a round does to a source. Only four passes in a row make it healthy, a failure on probation
// or after it turns the source off, and every rest comes to an end. Only an operator retires a
// source, and then its health doesn't change.
pub spec fn has_moved_on(before: Source, after: Source, passed: Bool) -> Bool {
  after.passes() == (if passed and before.wants_power() { min(before.passes() + 1, 4) } else { 0 })
    and (if before.passes() > 0 { after.wants_power() == passed })
    and (if before.health.state is :retired {
      after.health == before.health
    } else {
      after.health.state is not :retired
    })
    and if before.health.state is :resting {
      after.rounds_until_restart() == before.rounds_until_restart() - 1
    }
}

// Every window is remembered, even if it failed. The landmark only changes in the round that makes
// the source healthy, to that round's window.
pub spec fn has_remembered(before: Source, after: Source, window: Window?) -> Bool {
  is_newly_healthy = before.health.state is not :healthy and after.health.state is :healthy
  after.history.recent[..] == before.history.recent[1..] + [window]
    and after.history.landmark == if is_newly_healthy { window } else { before.history.landmark }
}

// Ends a round in which the source gave `window`, and the tests found `fault`. Returns the window
// that leaves quarantine, if one does.
pub fn Source.advance(edit self, window: Window?, fault: Fault?) -> Window? {
  spec was = old @health.state

  claim result == if fault is none and was is :healthy { old @held } else { none }
  claim @held == if fault is none and was is not (:resting | :retired) { window } else { none }
  claim has_remembered(old self, self, window)
  claim has_moved_on(old self, self, fault is none)

  @history.remember(window)

  // The quarantine is emptied first, so that any way out but a pass discards what it had.
  previous = @held.take()
  @rounds_in_state += 1
  state = @health.state
  if state is :retired { return none }
  if state is :resting {
    if @rounds_in_state >= @rest { @enter(:starting) }
    return none
  }

  if fault is some(found) {
    is_warming_up = state is :starting and found is :silent and @rounds_in_state < start_rounds
    if not is_warming_up { @shut_down(found) }
    return none
  }

  @held = window
  @count_pass()
  if state is :healthy { previous } else { none }
}

fn Source.count_pass(edit self) {
  match @health.state {
    :resting | :retired => {}
    :starting => @enter(:on_probation)  // That was the first window of its probation.
    :on_probation => if 1 + @rounds_in_state >= probation_windows {
      @history.landmark = @held
      @enter(:healthy)
    }
    :healthy => if @rounds_in_state >= forgiveness_rounds { @next_rest = first_rest_rounds }
  }
}

fn Source.shut_down(edit self, fault: Fault) {
  @health.failures += 1
  @health.last_fault = fault
  @rest = @next_rest
  @next_rest = min(2 * @rest, max_rest_rounds)
  @enter(:resting)
}

fn Source.enter(edit self, state: State) {
  @health.state = state
  @rounds_in_state = 0
}
