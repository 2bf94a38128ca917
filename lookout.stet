// Keeps the sources as the pool's status shows them, and the requests that watch them for an
// outage. Only this module can change either, so no outage can begin without waking those reads.

import ./driver { Health }
import ./shares { Ticket }

internal type Lookout {
  // This is empty until a run's first round has ended.
  pub readonly sources: List<Health> = [],

  // The requests that fail in an outage, and haven't met one yet.
  pub readonly watchers: Set<Ticket> = Set(),
}
  // No request is left watching for an outage that has begun.
  claim not @is_in_outage() or @watchers.is_empty()
  claim every method except [end_watch] { keeps_watches(old self, self, ended: none) }

// Short of an outage, every watch goes on, apart from that of the request which has `ended`.
internal spec fn keeps_watches(before: Lookout, after: Lookout, ended: Ticket?) -> Bool {
  after.is_in_outage()
    or every ticket in before.watchers { ticket == ended or after.watchers.has(ticket) }
}

internal fn Lookout.new() -> Lookout { Lookout {} }

internal fn Lookout.is_in_outage(self) -> Bool { is_outage(@sources) }

internal fn Lookout.show(edit self, take sources: List<Health>) {
  @sources = sources
  announce_any_outage(@sources, edit @watchers)
}

// Does nothing for a number that isn't shown.
internal fn Lookout.show_one(edit self, number: Int, health: Health) {
  if 0 <= number < @sources.size { @sources[number] = health }
  announce_any_outage(@sources, edit @watchers)
}

// If another core has already begun an outage, the request has met it.
internal fn Lookout.watch(edit self, ticket: Ticket) {
  if ticket.waiter.fail_in_outage and not @is_in_outage() { @watchers.add(ticket) }
}

internal fn Lookout.is_watching(self, ticket: Ticket) -> Bool { @watchers.has(ticket) }

// Only an outage ends the watch of a request that's still open.
internal fn Lookout.has_met_outage(self, ticket: Ticket) -> Bool {
  claim if result { ticket.waiter.fail_in_outage }

  ticket.waiter.fail_in_outage and not @is_watching(ticket)
}

internal fn Lookout.end_watch(edit self, ticket: Ticket) { _ = @watchers.swap_remove(ticket) }

fn is_outage(sources: [Health]) -> Bool { not sources.any(health => health.state is :healthy) }

// If there's an outage, ends every watch and wakes just those reads.
fn announce_any_outage(sources: [Health], edit watchers: Set<Ticket>) {
  if watchers.is_empty() or not is_outage(sources) { return }
  for ticket in replace(edit watchers, Set()) { ticket.waiter.signal.wake_all() }
}
