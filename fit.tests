type Step { nominal: u8, lag: i8, is_break: Bool }

test "the running sums are those of textbook least squares" (steps: List<Step>) {
  var fit = Fit {}, runs: List<List<Span>> = [[Span { nominal: 0.0, lag: 0.0 }]]
  var point = Span { nominal: 0.0, lag: 0.0 }
  for step in steps {
    span = Span { nominal: F64(step.nominal), lag: F64(step.lag) }
    point = Span { nominal: point.nominal + span.nominal, lag: point.lag + span.lag }
    if step.is_break {
      fit.break_run()
      runs.push([])
    } else {
      fit.extend(span)
    }

    runs[runs.size - 1].push(point)
  }

  var spread = 0.0, covariance = 0.0
  for run in runs {
    var x = 0.0, y = 0.0
    for each in run {
      x += each.nominal / F64(run.size)
      y += each.lag / F64(run.size)
    }

    for each in run {
      spread += (each.nominal - x) * (each.nominal - x)
      covariance += (each.nominal - x) * (each.lag - y)
    }
  }

  expect fit.spread.is_near(spread, 1e-3) and fit.covariance.is_near(covariance, 1e-3)
}
