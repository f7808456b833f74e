// Its spans last half a second, and have these lags, in microseconds.
fn track_of(lags: [Int]) -> Track {
  var track = Track()
  for lag in lags { track.remember(Span { nominal: 0.5, lag: F64(lag) / 1e6 }) }
  track
}

fn doubts_no_drift(lags: [Int]) -> Bool {
  track_of(lags).doubts(Settings { rate: 1000.0, target: 100, capacity: 200 }, 0.0)
}

test "among late reports, the spans that agree with a slope have to lead the misses by four" {
  expect not doubts_no_drift([0, 330, -330, 0])
  expect doubts_no_drift([330, -330, 0])
  expect doubts_no_drift([0, 0, 0, 0, 0, 340, -340, 1990, 0])
  expect not doubts_no_drift([0, 0, 0, 0, 0, 340, -340, 1990, 0, 0])
}

test "a jump isn't a miss, and a stall is just one" {
  expect not doubts_no_drift([0, 2010, 0, 2010, 0, 2010, 0])
  expect not doubts_no_drift([0, 0, 900_000, -500_000, -400_000, 0, 0, 0])
  expect doubts_no_drift([0, 0, 900_000, -500_000, -400_000, 0, 0])
}

test "rounding, a pause and a change of rate aren't late reports" {
  expect not doubts_no_drift([501, 500, 501, 10_000, 500, 560, 400, 400])
  expect doubts_no_drift([570, 500, 570, 10_000, 500, 560, 400, 400])
}
