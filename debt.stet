// Turns a ratio into whole drops and repeats, and remembers those that haven't been made yet.

import ./average { Average }
import ./exact { Ratio, units_per_item }
import ./settings { Settings }
import ./slips { Schedule, Slip }

// The range holds more items than a Ledger's totals do.
type Units = i128 where -(1 << 120) <= it <= 1 << 120

pub type Debt {
  // Drops that are owed, or repeats if it's negative. An item is 10^15 units.
  pub readonly units: Units = 0,
  // The last read began to repeat the item that's now at the front, so it mustn't slip again.
  pub readonly is_front_repeated: Bool = false,
  // The items that conversions have delivered since the last schedule, up to the target.
  pub readonly converted: Size = 0,
}

pub fn Debt.new() -> Debt { Debt {} }

pub fn Debt.items(self) -> F64 { F64(@units) / F64(units_per_item) }

// Adds what a read owes at this ratio, and pays what `average` has room for at harmless places.
pub fn Debt.pay(
  edit self,
  settings: Settings,
  ratio: Ratio,
  count: Size,
  buffered: Size,
  average: Average,
  is_harmless: pure fn(Size, Slip) -> Bool,
) -> Schedule {
  proved require 0 < count <= buffered

  claim result.outputs == count and result.taken <= buffered
  claim result.taken * units_per_item + @units == old @units + count * ratio.units

  owed = @units + i128(count) * (ratio.units - units_per_item)
  due = whole_items_due(owed, settings)
  first = if @is_front_repeated { 1 } else { 0 }
  schedule = if owed > 0 {
    spare = max(min(average.room_for_drops(settings), buffered - count), 0)
    slips.with_drops(count, first, Int(min(due, i128(spare))), is_harmless)
  } else {
    short = min(average.room_for_repeats(settings), count)
    slips.with_repeats(count, first, Int(min(due, i128(short))), is_harmless)
  }

  paid = i128(schedule.taken - count) * units_per_item
  @units = Units.of(owed - paid) else panic("a total stays under 2^63 items")
  @is_front_repeated = schedule.repeats.last() == schedule.taken
  @converted = 0
  schedule
}

// Only a schedule can pay. So once conversions have delivered the target with none between them,
// the debt lapses, and the ratio is left to put the fill right.
pub fn Debt.count_conversion(edit self, settings: Settings, count: Size) {
  @converted = min(@converted + count, settings.target)
  if @converted == settings.target { @write_off() }
}

// Cancels the whole items, when the fill is put right by other means. The fraction stays.
pub fn Debt.write_off(edit self) { @units %= units_per_item }

// The item at the front has left the buffer by other means, and the next one is free to slip.
pub fn Debt.forget_front(edit self) { @is_front_repeated = false }

// Noise in the ratio moves the debt both ways. Leaving a little of it unpaid keeps that noise from
// becoming drops and repeats that undo each other.
fn whole_items_due(owed: i128, settings: Settings) -> i128 {
  require owed > i128.min_value()

  max(owed.abs() / units_per_item - settings.target / 64, 0)
}
