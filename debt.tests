const frames = Settings { rate: 30.0, target: 10, capacity: 20 }

test "fractions add up to a drop" {
  var debt = Debt()
  drops = List.filled_by(7, _ => debt.pay(frames, 1.1, 3, 20, (_, _) => true).drops.size)
  expect drops == [0, 0, 0, 1, 0, 0, 1] and debt.items() == 0.1
}

test "a debt waits for a place that's harmless for its kind of slip" {
  var debt = Debt()
  expect debt.pay(frames, 0.5, 5, 10, (_, slip) => slip is :drop).taken == 5
  expect debt.pay(frames, 1, 5, 10, (_, slip) => slip is :repeat).repeats == [0, 1]
  expect debt.items() == -0.5
}

test "an item isn't repeated again by the next read" {
  var debt = Debt { units: -5 * units_per_item }
  taken = [1, 0, 1, 1, 1].map(count => debt.pay(frames, 1, count, 5, (_, _) => true).taken)
  expect taken == [0, 0, 1, 0, 1]
}

test "an old debt doesn't carry the fill past the target" {
  var drops_owed = Debt { units: 9 * units_per_item }
  expect drops_owed.pay(frames, 1, 4, 12, (_, _) => true).drops.size == 2
  var repeats_owed = Debt { units: -9 * units_per_item }
  expect repeats_owed.pay(frames, 1, 8, 16, (_, _) => true).repeats.size == 2
}

test "stand-ins that cover past the newest item don't hold back a repeat" {
  var debt = Debt { units: -9 * units_per_item }
  expect debt.pay(frames, 1, 8, 20, (_, _) => true, covered: 4).repeats.size == 2
}

test "stand-ins that cover past the newest item don't let an old debt drop more" {
  var debt = Debt { units: 9 * units_per_item }
  expect debt.pay(frames, 1, 4, 20, (_, _) => true, covered: 8).drops.size == 2
}

test "in a silence, slips go by the guess, and drops by the stand-ins that are spare too" {
  (buffered, drops) = each((4, 0), (5, 1), (6, 2), (20, 2))
  covered = 100 + buffered
  var drops_owed = Debt { units: 9 * units_per_item }
  made = drops_owed.pay(frames, 1, 4, buffered, (_, _) => true, covered, guessed: 112)
  expect made.drops.size == drops

  var repeats_owed = Debt { units: -9 * units_per_item }
  undone = repeats_owed.pay(frames, 1, 4, buffered, (_, _) => true, covered, guessed: 113)
  expect undone.repeats.size == 1
}

test "writing off a debt keeps its fraction" {
  var debt = Debt { units: -15 * units_per_item / 4 }
  debt.write_off()
  expect debt.items() == -0.75
}
