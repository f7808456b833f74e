fn sources(schedule: Schedule) -> List<Int> {
  List.filled_by(schedule.outputs, output => schedule.source(output))
}

test "drops skip the earliest harmless items, and the read is still full" {
  schedule = with_drops(5, first: 0, most: 2, (place, _) => place % 2 == 1)
  expect schedule.drops == [1, 3] and schedule.taken == 7
  expect sources(schedule) == [0, 2, 4, 5, 6]
}

test "repeats double the earliest harmless items" {
  schedule = with_repeats(7, first: 0, most: 2, (place, _) => place % 2 == 1)
  expect schedule.repeats == [1, 3] and schedule.taken == 5
  expect sources(schedule) == [0, 1, 1, 2, 3, 3, 4]
}

test "a read of one item repeats it by leaving it in the buffer" {
  schedule = with_repeats(1, first: 0, most: 3, (_, _) => true)
  expect sources(schedule) == [0] and schedule.repeats == [0] and schedule.taken == 0
}

// The plain version walks through the buffer, and delivers items until it has enough.
test "every small read matches a walk through the buffer" {
  (slip, outputs, first, most) = (each(Slip.all), each(0..=5), each(0, 1), each(0..=3))
  for marks in 0..256 {
    schedule = match slip {
      :drop => with_drops(outputs, first, most, (place, _) => is_marked(marks, place))
      :repeat => with_repeats(outputs, first, most, (place, _) => is_marked(marks, place))
    }

    var delivered = List<Int>(), slipped = List<Int>(), place = 0
    while delivered.size < outputs {
      if place >= first and slipped.size < most and is_marked(marks, place) {
        slipped.push(place)
        if slip is :repeat { delivered.extend([place, place]) }
      } else {
        delivered.push(place)
      }

      place += 1
    }

    expect sources(schedule) == delivered[..outputs]
    expect schedule.taken == place - (delivered.size - outputs)
    expect (schedule.drops + schedule.repeats).map(each => Int(each)) == slipped
  }
}

fn is_marked(marks: Int, place: Size) -> Bool { ((marks >> place) & 1) == 1 }
