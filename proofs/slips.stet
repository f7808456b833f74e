// Why `Schedule.source`, which searches, finds what a walk through the buffer does.

part of slips

// Just the first `count` of the places are before `end`.
spec fn has_before(places: [Size], end: Int, count: Int) -> Bool {
  0 <= count <= places.size
    and (count == 0 or places[count - 1] < end)
    and (count == places.size or end <= places[count])
}

proof fn walk_size(schedule: Schedule, end: Int, dropped: Int, repeated: Int) {
  require end >= 0
  require has_before(schedule.drops, end, dropped), has_before(schedule.repeats, end, repeated)

  claim schedule.walk(end).size == end - dropped + repeated

  if end > 0 {
    is_dropped = dropped > 0 and schedule.drops[dropped - 1] == end - 1
    is_repeated = repeated > 0 and schedule.repeats[repeated - 1] == end - 1
    walk_size(schedule, end - 1, dropped - Int(is_dropped), repeated - Int(is_repeated))
  }
}

proof fn walk_goes_on(schedule: Schedule, end: Int, later_end: Int, output: Int) {
  require end <= later_end, 0 <= output < schedule.walk(end).size

  claim output < schedule.walk(later_end).size
    and schedule.walk(later_end)[output] == schedule.walk(end)[output]

  if end < later_end { walk_goes_on(schedule, end, later_end - 1, output) }
}

proof fn finds_place(schedule: Schedule, output: Int, skipped: Int, doubled: Int) {
  require 0 <= output < schedule.outputs
  require 0 <= skipped <= schedule.drops.size, 0 <= doubled <= schedule.repeats.size
  require skipped == 0 or schedule.drops[skipped - 1] - (skipped - 1) <= output
  require skipped == schedule.drops.size or schedule.drops[skipped] - skipped > output
  require doubled == 0 or schedule.repeats[doubled - 1] + (doubled - 1) < output
  require doubled == schedule.repeats.size or schedule.repeats[doubled] + doubled >= output

  spec place = output + skipped - doubled
  claim schedule.walk(schedule.taken + 1).get(output) == place
  claim 0 <= place <= schedule.taken

  is_second = doubled > 0 and schedule.repeats[doubled - 1] == place
  walk_size(schedule, place, skipped, doubled - Int(is_second))
  walk_goes_on(schedule, place + 1, schedule.taken + 1, output)
}

pub proof fn walk_is_in_order(schedule: Schedule, end: Int) {
  spec walk = schedule.walk(end)
  claim every place in walk { 0 <= place < end }
  claim every i in 1..walk.size { walk[i - 1] <= walk[i] }

  if end > 0 { walk_is_in_order(schedule, end - 1) }
}

pub proof fn copies_in_walk(schedule: Schedule, end: Int, place: Int) {
  claim schedule.walk(end).count_of(place)
    == if not (0 <= place < end) or has_place(schedule.drops, place) {
      0
    } else {
      1 + Int(has_place(schedule.repeats, place))
    }

  if end > 0 { copies_in_walk(schedule, end - 1, place) }
}

// The outputs are the walk through the items that are taken, and at most one more. That's the first
// copy of an item that stays in the buffer.
pub proof fn walk_fills_the_read(schedule: Schedule) {
  spec is_split = has_place(schedule.repeats, schedule.taken)
  claim schedule.walk(schedule.taken + 1)[..schedule.outputs]
    == schedule.walk(schedule.taken) + if is_split { [schedule.taken] } else { [] }

  walk_size(schedule, schedule.taken, schedule.drops.size, schedule.repeats.size - Int(is_split))
}
