// Blocks that are long beside the response time, or beside the time between two pauses.

import ratematch { Settings }
import ./rig { Rig, Stream }

// An item lasts a millisecond.
const roomy = Settings { rate: 1000.0, target: 8000, capacity: 16_000 }

test "one late report among the first few isn't drift" {
  settings = Settings { ..roomy, response_time: 2s }
  var rig = Rig(settings, Stream { block: 1000 }, Stream { block: 100 })
  _ = rig.run(500ms)
  rig.stall_producer(2900us)
  expect rig.run(1m).drift_error < 5.0 and rig.matcher.drift_ppm() is not none
}
