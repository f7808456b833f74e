// Finds the places in the buffer for items that say where in the stream they belong.

import ./ledger { Ledger }
import ./settings { Settings }

// What to do with a numbered block. Its items are skipped, overwrite and are stored, in that order,
// and any that are left are refused.
pub data Placement {
  // How many of the block's first items to skip.
  skipped: Size = 0,
  // How many of the next ones overwrite items in the buffer.
  overwriting: Size = 0,
  // Where the first of those goes, counted from the front of the buffer. It's 0 if there are none.
  place: Size = 0,
  // How many stand-ins to append.
  stand_ins: Size = 0,
  // How many of the next items to append after the stand-ins.
  stored: Size = 0,
}

// A block can start at any Int, so it may end past the largest.
type Position = i128 where -(1 << 64) <= it <= 1 << 64

pub type Numbering {
  // The first position since the numbering's start or latest break.
  pub readonly start: Position,
  // The first position that's new.
  pub readonly next: Position,
  // How many positions from there on have been given stand-ins. The buffer ends after them.
  pub readonly covered: Size = 0,
  // The items of the blocks that were far behind, since the last new item and up to the capacity.
  pub readonly far_behind: Size = 0,
}
  claim @start <= @next

// A numbering that puts this position at the buffer's end, and skips all those before it.
pub fn Numbering.new(position: Position) -> Numbering {
  Numbering { start: position, next: position }
}

// A jump starts a new numbering. So does a block that's far behind, once enough others have been,
// since the newest position is then likelier to be the stray.
pub fn Numbering.is_ended_by(self, settings: Settings, position: Int, count: Size) -> Bool {
  position - @next > settings.gap_limit()
    or (@far_behind >= settings.capacity and @is_far_behind(settings.capacity, position, count))
}

// More than the capacity's worth of positions lie between a block's last item and the newest.
fn Numbering.is_far_behind(self, capacity: Size, position: Int, count: Size) -> Bool {
  @next - 1 - (i128(position) + count) > capacity
}

// How far a block moves the newest position on, which includes the items that are missing.
pub fn Numbering.advance(self, position: Int, count: Size) -> Int {
  proved require position - @next <= 1 << 56

  Int(max(i128(position) + count - @next, 0))
}

// Makes a break if the place of a block's first new item has left the buffer, and says if it did.
pub fn Numbering.break_if_paused(edit self, buffered: Size, position: Int, count: Size) -> Bool {
  first_new = max(i128(position), @next)
  is_paused = first_new < i128(position) + count and first_new < @end() - buffered
  if is_paused { self = Numbering(first_new) }
  is_paused
}

// Places a block of this numbering. Stand-ins get the room that it leaves under `most_fill`.
pub fn Numbering.place(
  edit self,
  edit ledger: Ledger,
  position: Int,
  count: Size,
  most_fill: Size,
) -> Placement {
  proved require most_fill <= ledger.capacity

  end = @end()
  front = end - ledger.buffered
  skipped = items_before(max(front, @start), position, count)
  overwriting = items_before(end, position, count) - skipped
  place = if overwriting > 0 { Int(i128(position) + skipped - front) } else { 0 }
  ledger.count_late(skipped, overwriting)

  gap = max(position - end, 0)
  stand_ins = Int(min(gap, i128(max(most_fill - ledger.buffered - count, 0))))
  ledger.store_stand_ins(stand_ins)
  offered = count - skipped - overwriting
  stored = ledger.store(offered)

  if i128(position) + count > @next {
    @far_behind = 0
  } else if @is_far_behind(ledger.capacity, position, count) {
    @far_behind = min(@far_behind + count, ledger.capacity)
  }

  @next = max(@next, i128(position) + count)
  @covered = Int(max(end - @next, 0))

  // Positions that got no place put those before them out of step, so a break follows them.
  if stand_ins < gap { @start = position }
  if stored < offered { @start = @next }
  Placement { skipped, overwriting, place, stand_ins, stored }
}

// Gives the next positions stand-ins until the buffer has `fill` items, and returns how many.
pub fn Numbering.cover_to(edit self, settings: Settings, edit ledger: Ledger, fill: Size) -> Size {
  wanted = min(fill, ledger.capacity) - ledger.buffered
  stand_ins = max(min(wanted, settings.gap_limit() - @covered), 0)
  ledger.store_stand_ins(stand_ins)
  @covered += stand_ins
  stand_ins
}

// The position of the next item to be appended.
pub fn Numbering.end(self) -> i128 { @next + @covered }

// How many of a block's items come before a limit.
fn items_before(limit: i128, position: Int, count: Size) -> Size {
  Int((limit - position).clamp(0, count))
}
