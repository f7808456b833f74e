test advance {
  0, 1, 480                      => (480, 0)
  0, 1.001, 480                  => (480, 0.48)
  0.96, 1.001, 480               => (481, 0.44)
  0.25, 0.999, 480               => (479, 0.77)
  0.25, 0.5, 0                   => (0, 0.25)
  0.5, 1.5, 0x100_0000_0000_0000 => (0x180_0000_0000_0000, 0.5)
}

test approach {
  1, 1.001, 100, 10ms  => 1.000001
  1, 0.999, 100, 10ms  => 0.999999
  1, 1.001, 100, 1h    => 1.001
  1, 1.001, 100, 0s    => 1
  1, 1.001, 0.001, 1us => 1.000000000000001
}

test "a million single steps end where one long step does" {
  ratio: Ratio = 1.000033333333333
  var items = 0, phase: Phase = 0
  for _ in 0..1_000_000 {
    (whole, fraction) = advance(phase, ratio, 1)
    items += whole
    phase = fraction
  }

  expect (items, phase) == (1_000_033, 0.333333333)
  expect (items, phase) == advance(0, ratio, 1_000_000)
}
