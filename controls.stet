// Keeps what an operator has told the pool, until the driver hears of it before its next round.

// What the driver has to do before its next round.
internal data Orders { flush: Bool }

internal type Controls {
  pub readonly is_flush_due: Bool = false,

  // The driver has yet to hear that some bits are shut out, so its round's bytes can't be used.
  pub readonly is_round_spoiled: Bool = false,
}

internal fn Controls.new() -> Controls { Controls {} }

internal fn Controls.flush(edit self) {
  @is_flush_due = true
  @is_round_spoiled = true
}

internal fn Controls.take_orders(edit self) -> Orders {
  @is_round_spoiled = false
  Orders { flush: replace(edit @is_flush_due, false) }
}
