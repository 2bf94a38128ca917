import ./window { window_words }

fn numbered(number: Int) -> Window { [u64(number); window_words] }

// These return the number of the window that's released.
fn Source.pass(edit self, number: Int = 0) -> Int? {
  @advance(numbered(number), none).map(window => Int(window[0]))
}

fn Source.fail_with(edit self, fault: Fault) -> Int? {
  window: Window? = if fault is :silent { none } else { numbered(0) }
  @advance(window, fault).map(released => Int(released[0]))
}

// Returns how many rounds it took.
fn Source.sit_out_rest(edit self) -> Int {
  var rounds = 0
  while not @wants_power() {
    expect @fail_with(:silent) is none
    rounds += 1
  }

  rounds
}

fn started() -> Source {
  var source = Source.new()
  expect source.sit_out_rest() == 1
  source
}

test "four windows pass before one is released, and each waits for the next" {
  var source = started()
  for number in 1..=4 {
    expect source.health.state is not :healthy
    expect source.pass(number) is none
  }

  expect source.health == Health { state: :healthy }
  expect source.pass(5) == 4
  expect source.pass(6) == 5
}

test "a failure discards the window before it too, and starts a new probation" {
  var source = started()
  for number in 1..=6 { _ = source.pass(number) }
  expect source.fail_with(:stuck) is none
  expect source.health == Health { state: :resting, failures: 1, last_fault: :stuck }
  _ = source.sit_out_rest()
  for number in 11..=14 { expect source.pass(number) is none }
  expect source.pass(15) == 14
}

test "a source has 16 rounds to warm up" {
  var source = started()
  for _ in 0..15 { _ = source.fail_with(:silent) }
  expect source.health == Health { state: :starting }
  _ = source.fail_with(:silent)
  expect source.health == Health { state: :resting, failures: 1, last_fault: :silent }
}

test "rests double up to 256 rounds, until the source has been healthy for 256" {
  var source = started()
  for expected in [1, 2, 4, 8, 16, 32, 64, 128, 256, 256] {
    _ = source.fail_with(:repeating)
    expect source.sit_out_rest() == expected
  }

  healthy_rounds = each(255, 256)
  for _ in 0..4 + healthy_rounds { _ = source.pass() }
  _ = source.fail_with(:repeating)
  expect source.sit_out_rest() == if healthy_rounds == 256 { 1 } else { 256 }
}

test "a released window is the fourth or later of a streak that goes on" (streaks: List<u8>) {
  var source = started(), number = 0
  for streak in streaks {
    for passes in 0..Int(streak % 8) {
      number += 1
      expect source.pass(number) == if passes >= 4 { some(number - 1) } else { none }
    }

    expect source.fail_with(:lopsided) is none
    expect not source.wants_power()
    _ = source.sit_out_rest()
  }
}

test "a reset source rests for one round, and its rests begin again at one" {
  var source = started()
  for _ in 0..5 {
    _ = source.fail_with(:stuck)
    _ = source.sit_out_rest()
  }

  _ = source.fail_with(:stuck)
  source.reset(source.health)
  expect source.sit_out_rest() == 1
  for expected in [1, 2] {
    _ = source.fail_with(:stuck)
    expect source.sit_out_rest() == expected
  }
}
