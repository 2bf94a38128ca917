// Keeps what an operator has told the pool, until the driver hears of it before its next round.
// Meanwhile it has the lookout show the sources as they'll be then.

import ./driver { Health, NoSuchSource, Orders }
import ./lookout { Lookout, keeps_watches }
import ./source { OffHealth }

internal type Controls {
  // The health that each number was given when it was last retired or reinstated.
  resets: Map<Int, OffHealth> = Map(),

  // What the driver has yet to hear.
  pub readonly due: Orders = Orders {},

  // Bits have been shut out since the driver's round began, so its bytes can't be used.
  pub readonly is_round_spoiled: Bool = false,
}
  // The driver is told just what the operator last said.
  claim every number, given in @due.resets { @resets.get(number) == given }
  claim every method except [take_orders, end_run] {
    every number: Int {
      if (old @due).resets.has(number) or @resets.get(number) != (old @resets).get(number) {
        @due.resets.has(number)
      }
    }
  }

  claim every method except [retire, reinstate, reset] { keeps_retirements(old self, self) }

internal spec fn keeps_retirements(before: Controls, after: Controls) -> Bool {
  every number: Int { after.is_retired(number) == before.is_retired(number) }
}

internal fn Controls.new() -> Controls { Controls {} }

internal fn Controls.is_retired(self, number: Int) -> Bool {
  @resets.get(number)?.state is some(:retired)
}

internal fn Controls.retired(self) -> List<Int> {
  @resets.keys().filter(number => @is_retired(number)).sorted()
}

internal fn Controls.retire(edit self, number: Int, edit lookout: Lookout) fails NoSuchSource {
  claim fails == (old lookout.sources.size > 0 and not (0 <= number < old lookout.sources.size))
  claim if fails or (old self).is_retired(number) {
    identical(self, old self) and identical(lookout, old lookout)
  } else {
    @is_retired(number) and @due.resets.has(number) and @is_round_spoiled
  }

  claim keeps_watches(old lookout, lookout, ended: none)
  claim every other: Int {
    other == number or @is_retired(other) == (old self).is_retired(other)
  }

  shown = lookout.sources
  if not shown.is_empty() and not (0 <= number < shown.size) { fail NoSuchSource { number } }
  if @is_retired(number) { return }
  known: Health = shown.get(number) else @resets.get(number) else Health {}
  @reset(number, Health { ..known, state: :retired }, edit lookout)
  @is_round_spoiled = true
}

internal fn Controls.reinstate(edit self, number: Int, edit lookout: Lookout) {
  claim if not (old self).is_retired(number) {
    identical(self, old self) and identical(lookout, old lookout)
  }

  claim keeps_watches(old lookout, lookout, ended: none)
  claim every other: Int {
    @is_retired(other) == (other != number and (old self).is_retired(other))
  }

  if @is_retired(number) {
    @reset(number, Health { ..@resets[number], state: :resting }, edit lookout)
  }
}

internal fn Controls.flush(edit self) {
  @due.flush = true
  @is_round_spoiled = true
}

internal fn Controls.take_orders(edit self) -> Orders {
  @is_round_spoiled = false
  replace(edit @due, Orders {})
}

// Ends a round. What it did to a source that's about to be reset doesn't count.
internal fn Controls.report(self, take health: List<Health>, edit lookout: Lookout) {
  for number in 0..health.size {
    if @due.resets.get(number) is some(given) { health[number] = given }
  }

  lookout.show(health)
}

// The next run has a new driver, which has to be told of every retirement.
internal fn Controls.end_run(edit self, edit lookout: Lookout) {
  claim every number: Int { @due.resets.has(number) == @is_retired(number) }

  lookout.show([])
  @resets.retain((_, health) => health.state is :retired)
  @due.resets = @resets
}

fn Controls.reset(edit self, number: Int, health: OffHealth, edit lookout: Lookout) {
  @resets[number] = health
  @due.resets[number] = health
  lookout.show_one(number, health)
}
