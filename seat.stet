// Keeps a pool to one driver at a time.

import tasks { Notify }

// A key that no other run has. A run needs it before it asks for the seat, to arrange its cleanup,
// so the pool can't number it. A random number would need another grant, but a new Notify is unique
// and only needs tasks. Nothing waits on it.
internal type RunId = Notify

internal type Seat { pub readonly holder: RunId? = none }

internal fn Seat.new() -> Seat { Seat {} }

// Returns false if another run has it.
internal fn Seat.occupy(edit self, id: RunId) -> Bool {
  if @holder is not none { return false }
  @holder = id
  true
}

// Returns false for a run that was refused, or has already left.
internal fn Seat.vacate(edit self, id: RunId) -> Bool {
  if @holder != id { return false }
  @holder = none
  true
}
