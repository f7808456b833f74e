// Accounts for every item that has entered the buffer.

// The counts since a matcher was made.
pub type Ledger {
  pub readonly capacity: Size,
  pub readonly buffered: Size = 0,
  pub readonly written: Int = 0,
  // Items that the consumer was given, including repeats. With a conversion, these are its inputs.
  pub readonly read: Int = 0,
  pub readonly dropped: Int = 0,
  pub readonly repeated: Int = 0,
  // Items that didn't fit. They were never written, so they aren't among the dropped.
  pub readonly refused: Int = 0,
  // Items that were made up for missing ones. They're among the written.
  pub readonly stand_ins: Int = 0,
  // Numbered items that had no place any more, and those that went in a place that was already
  // buffered. Neither are among the written.
  pub readonly skipped: Int = 0,
  pub readonly overwriting: Int = 0,
}
  claim @written + @repeated == @read + @dropped + @buffered
  claim @buffered <= @capacity

internal fn Ledger.new(capacity: Size) -> Ledger { Ledger { capacity } }

// Adds as many of the offered items as fit, and returns how many that is.
internal fn Ledger.store(edit self, offered: Size) -> Size {
  stored = min(offered, @capacity - @buffered)
  @buffered += stored
  @written = added(@written, stored)
  @refused = added(@refused, offered - stored)
  stored
}

internal fn Ledger.store_stand_ins(edit self, count: Size) {
  proved require count <= @capacity - @buffered

  _ = @store(count)
  @stand_ins = added(@stand_ins, count)
}

// Counts the items of a block that came too late to go at the end of the buffer.
internal fn Ledger.count_late(edit self, skipped: Size, overwriting: Size) {
  @skipped = added(@skipped, skipped)
  @overwriting = added(@overwriting, overwriting)
}

// Removes items from the buffer. The consumer is given those that aren't dropped, and the repeats.
internal fn Ledger.remove(edit self, taken: Size, dropped: Size = 0, repeated: Size = 0) {
  proved require dropped <= taken <= @buffered

  @buffered -= taken
  @read = added(@read, taken - dropped + repeated)
  @dropped = added(@dropped, dropped)
  @repeated = added(@repeated, repeated)
}

// At a billion items a second, a total lasts for 292 years.
fn added(total: Int, count: Int) -> Int {
  total.checked_add(count) else panic("a total stays under 2^63 items")
}
