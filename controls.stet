// Keeps what an operator has told the pool, until the driver hears of it before its next round.
// Meanwhile it shows the sources as they'll be then.

import ./driver { Health, NoSuchSource, Orders }
import ./source { OffHealth }

internal type Controls {
  // This is empty until a run's first round has ended.
  pub readonly health: List<Health> = [],

  // The health that each number was given when it was last retired or reinstated.
  resets: Map<Int, OffHealth> = Map(),

  // What the driver has yet to hear.
  pub readonly due: Orders = Orders {},

  // Bits have been shut out since the driver's round began, so its bytes can't be used.
  pub readonly is_round_spoiled: Bool = false,
}

internal fn Controls.new() -> Controls { Controls {} }

internal fn Controls.is_retired(self, number: Int) -> Bool {
  @resets.get(number)?.state is some(:retired)
}

internal fn Controls.retired(self) -> List<Int> {
  @resets.keys().filter(number => @is_retired(number)).sorted()
}

internal fn Controls.retire(edit self, number: Int) fails NoSuchSource {
  if not @health.is_empty() and not (0 <= number < @health.size) { fail NoSuchSource { number } }
  if @is_retired(number) { return }
  known: Health = @health.get(number) else @resets.get(number) else Health {}
  @reset(number, Health { ..known, state: :retired })
  @is_round_spoiled = true
}

internal fn Controls.reinstate(edit self, number: Int) {
  if @is_retired(number) {
    @reset(number, Health { ..@resets[number], state: :resting })
  }
}

internal fn Controls.flush(edit self) {
  @due.flush = true
  @is_round_spoiled = true
}

internal fn Controls.take_orders(edit self) -> Orders {
  @is_round_spoiled = false
  replace(edit @due, Orders {})
}

// Ends a round. What it did to a source that's about to be reset doesn't count.
internal fn Controls.report(edit self, take health: List<Health>) {
  @health = health
  for number in 0..@health.size {
    if @due.resets.get(number) is some(given) { @health[number] = given }
  }
}

// The next run has a new driver, which has to be told of every retirement.
internal fn Controls.end_run(edit self) {
  @health.clear()
  @resets.retain((_, health) => health.state is :retired)
  @due.resets = @resets
}

fn Controls.reset(edit self, number: Int, health: OffHealth) {
  @resets[number] = health
  @due.resets[number] = health
  if 0 <= number < @health.size { @health[number] = health }
}
