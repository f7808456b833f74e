// Finds the places in the buffer for items that say where in the stream they belong.

import ./ledger { Ledger }
import ./settings { Settings }

// What to do with a numbered block. Its items are skipped, overwrite and are stored, in that order,
// and any that are left are refused.
pub data Placement {
  // How many of the block's first items to skip.
  skipped: Size = 0,
  // How many of the next ones overwrite items in the buffer.
  overwriting: Size = 0,
  // Where the first of those goes, counted from the front of the buffer. It's 0 if there are none.
  place: Size = 0,
  // How many stand-ins to append.
  stand_ins: Size = 0,
  // How many of the next items to append after the stand-ins.
  stored: Size = 0,
}

// A block can start at any Int, so it may end past the largest.
type Position = i128 where -(1 << 64) <= it <= 1 << 64

pub type Numbering {
  // The first position since the numbering's start or latest break.
  pub readonly start: Position,
  // The first position that's new.
  pub readonly next: Position,
}
  claim @start <= @next

// A numbering that puts this position at the buffer's end, and skips all those before it.
pub fn Numbering.new(position: Position) -> Numbering {
  Numbering { start: position, next: position }
}

pub fn Numbering.is_jump(self, settings: Settings, position: Int) -> Bool {
  position - @next > settings.gap_limit()
}

// How far a block moves the newest position on, which includes the items that are missing.
pub fn Numbering.advance(self, position: Int, count: Size) -> Int {
  proved require position - @next <= 1 << 56

  Int(max(i128(position) + count - @next, 0))
}

// Places a block that isn't a jump. Stand-ins get the room that it leaves under `most_fill`.
pub fn Numbering.place(
  edit self,
  edit ledger: Ledger,
  position: Int,
  count: Size,
  most_fill: Size,
) -> Placement {
  proved require most_fill <= ledger.capacity

  end = @next
  front = end - ledger.buffered
  skipped = items_before(max(front, @start), position, count)
  overwriting = items_before(end, position, count) - skipped
  place = if overwriting > 0 { Int(i128(position) + skipped - front) } else { 0 }
  ledger.count_late(skipped, overwriting)

  gap = max(position - end, 0)
  stand_ins = Int(min(gap, i128(max(most_fill - ledger.buffered - count, 0))))
  ledger.store_stand_ins(stand_ins)
  offered = count - skipped - overwriting
  stored = ledger.store(offered)

  // Positions that got no place put those before them out of step, so a break follows them.
  @next = max(@next, i128(position) + count)
  if stand_ins < gap { @start = position }
  if stored < offered { @start = @next }
  Placement { skipped, overwriting, place, stand_ins, stored }
}

// How many of a block's items come before a limit.
fn items_before(limit: i128, position: Int, count: Size) -> Size {
  Int((limit - position).clamp(0, count))
}
