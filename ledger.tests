test "items that don't fit are refused" {
  var ledger = Ledger(10)
  expect ledger.store(7) == 7
  expect ledger.store(7) == 3
  expect ledger.store(1) == 0
  expect ledger == Ledger { capacity: 10, buffered: 10, written: 10, refused: 5 }
}

test "a repeat is read without leaving the buffer, and a drop leaves it without being read" {
  var ledger = Ledger(10)
  _ = ledger.store(10)
  ledger.remove(4, repeated: 1)
  expect ledger.read == 5 and ledger.repeated == 1 and ledger.buffered == 6
  ledger.remove(4, dropped: 2)
  expect ledger.read == 7 and ledger.dropped == 2 and ledger.buffered == 2
}
