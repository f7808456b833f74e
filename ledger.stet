// Accounts for every item that has entered the buffer.

// The counts since a matcher was made.
pub type Ledger {
  pub readonly capacity: Size,
  pub readonly buffered: Size = 0,
  pub readonly written: Int = 0,
  // Items that the consumer was given, including repeats. With a conversion, these are its inputs.
  pub readonly read: Int = 0,
  pub readonly dropped: Int = 0,
  pub readonly repeated: Int = 0,
  // Items that didn't fit. They were never written, so they aren't among the dropped.
  pub readonly refused: Int = 0,
}
  claim @written + @repeated == @read + @dropped + @buffered
  claim @buffered <= @capacity

internal fn Ledger.new(capacity: Size) -> Ledger { Ledger { capacity } }

// Adds as many of the offered items as fit, and returns how many that is.
internal fn Ledger.store(edit self, offered: Size) -> Size {
  stored = min(offered, @capacity - @buffered)
  @buffered += stored
  @written = added(@written, stored)
  @refused = added(@refused, offered - stored)
  stored
}

// Removes items from the buffer. The consumer is given those that aren't dropped, and the repeats.
internal fn Ledger.remove(edit self, taken: Size, dropped: Size = 0, repeated: Size = 0) {
  proved require dropped <= taken <= @buffered

  @buffered -= taken
  @read = added(@read, taken - dropped + repeated)
  @dropped = added(@dropped, dropped)
  @repeated = added(@repeated, repeated)
}

// At a billion items a second, a total lasts for 292 years.
fn added(total: Int, count: Int) -> Int {
  total.checked_add(count) else panic("a total stays under 2^63 items")
}
