// Holds what's known of the two streams' clocks, and says how fast the producer is taken to go.

import ./pace { Pace }
import ./settings { Settings }
import ./tempo { Tempo }

pub data Clocks {
  producer: Pace = Pace(),
  consumer: Pace = Pace(),
  // The user's word for the drift, as a fraction. It's only used while there's no estimate.
  expected_drift: F64 = 0.0,
}

// What the producer's slowness is wanted for. An error in it adds up over the items that are
// missing, so the more there may be of those, the more care it gets.
pub type Occasion =
  // A block with nothing missing before it.
  | block
  // A block that follows missing items. This has the time of the last read.
  | gap(Duration?)
  // A read in a silence. This has the consumer's tempo so far.
  | silence(read Tempo)

// Any error in the clock that gives the timestamps is in both measurements, and cancels out.
pub fn Clocks.drift(self) -> F64? { (try @consumer.slowness) / (try @producer.slowness) - 1.0 }

// The fill is steered around this.
pub fn Clocks.assumed_drift(self) -> F64 { @drift() else @expected_drift }

// The producer goes as it was measured to, or else at the expected drift from the consumer.
pub inline fn Clocks.producer_slowness(self, settings: Settings, occasion: Occasion) -> F64 {
  @measured_slowness(occasion)
    else (@consumer_slowness(settings, occasion) / (1.0 + @expected_drift))
}

// A block is judged by its own timestamp, so the producer's measurement is enough. But a silent
// producer has to keep in step with the consumer, which takes a measurement of both.
fn Clocks.measured_slowness(self, occasion: Occasion) -> F64? {
  measured = try @producer.slowness
  match occasion {
    :block | :gap(_) => measured
    :silence(tempo) => if @consumer.slowness is none { none } else { tempo.corrected(measured) }
  }
}

// A rough rate takes a while to find, so it's only used if items are missing.
fn Clocks.consumer_slowness(self, settings: Settings, occasion: Occasion) -> F64 {
  match occasion {
    :block | :gap(none) => @consumer.slowness else 1.0
    :gap(some(last_read)) => @consumer.rough_slowness(settings, last_read)
    :silence(tempo) => tempo.slowness(@consumer.slowness)
  }
}
