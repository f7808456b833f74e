const frames = Settings { rate: 30.0, target: 10, capacity: 20 }

fn averaging(fill: Size) -> Average { Average { least: fill, most: fill } }

test "fractions add up to a drop" {
  var debt = Debt()
  drops =
    List.filled_by(7, _ => debt.pay(frames, 1.1, 3, 20, averaging(20), (_, _) => true).drops.size)
  expect drops == [0, 0, 0, 1, 0, 0, 1] and debt.items() == 0.1
}

test "a debt waits for a place that's harmless for its kind of slip" {
  var debt = Debt()
  expect debt.pay(frames, 0.5, 5, 10, averaging(5), (_, slip) => slip is :drop).taken == 5
  expect debt.pay(frames, 1, 5, 10, averaging(5), (_, slip) => slip is :repeat).repeats == [0, 1]
  expect debt.items() == -0.5
}

test "an item isn't repeated again by the next read" {
  var debt = Debt { units: -5 * units_per_item }
  taken = List.filled_by(4, _ => debt.pay(frames, 1, 1, 5, averaging(5), (_, _) => true).taken)
  expect taken == [0, 1, 0, 1]
}

test "an old debt doesn't carry the average past the target, wherever the fill is just now" {
  buffered = each(6, 20)
  var drops_owed = Debt { units: 9 * units_per_item }
  expect drops_owed.pay(frames, 1, 4, buffered, Average(15.0, 11.8), (_, _) => true).drops.size == 2
  var repeats_owed = Debt { units: -9 * units_per_item }
  expect repeats_owed.pay(frames, 1, 6, buffered, Average(8.2, 5.0), (_, _) => true).repeats.size
    == 2
}

test "a drop needs an item to spare" {
  (buffered, drops) = each((4, 0), (5, 1), (6, 2), (20, 2))
  var debt = Debt { units: 9 * units_per_item }
  expect debt.pay(frames, 1, 4, buffered, averaging(12), (_, _) => true).drops.size == drops
}

test "writing off a debt keeps its fraction" {
  var debt = Debt { units: -15 * units_per_item / 4 }
  debt.write_off()
  expect debt.items() == -0.75
}
