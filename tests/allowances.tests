// How far a call with silences may be from the same one with every block, and why. A shift is in
// items, and 48 of them last a millisecond.

import ./call { Call, voice }
import ./comparison { Comparison, compare }

// This is as long as the default jitter, which is the least that the matcher tells from noise.
pub const slight_shift = 96.0

// In ppm. It's the trim that an error of 12 items in the fill asks for.
pub const slight_ratio_error = 25.0

// Where the guess is right, or the delay has settled, only the filters' ripple and rounding to
// whole items are left.
pub const ripple_shift = 24.0

// A guess starts from how late the last blocks were, and keeps in step with reads that may be late
// too. So lateness shows in it, but mustn't add up to more than one read.
pub const lateness_shift = 480.0

// In ppm. Late blocks put the estimate off too, and the few before a silence steer all of it.
pub const lateness_ratio_error = 400.0

// A 10 ms clock can be a whole step off. The rest is for a slight shift, and the ripple.
pub const coarse_clock_shift = 480.0 + slight_shift + ripple_shift

// A consumer's pause is only seen at a checkpoint, so it's steered back a little late.
pub const noticed_pause_shift = 48.0

// Each matcher may leave a 64th of the target owed, and a fraction, in either direction.
pub const unpaid_shift = F64(2 * (voice.target / 64 + 1))

// With every block, their sawtooth lets a schedule slip up to half a block sooner.
const sawtooth_shift = 480.0

// A backlog may drain a little sooner or later than with every block, if it comes before the
// consumer is measured. So may a schedule's, until the slips that it owes are counted.
const draining_shift = 240.0
const reads_until_measured = 700

// A wrong drift sets the two ratios apart, for as long as a backlog moves both at their limit.
// That's up to this long, from one end of their range to the other.
const seconds_slewing = 20.0

// A backlog takes longer to drain on top of a large drift.
const extra_time_to_drain = 2m

// The delay has to have settled for this much of the end of a call.
const time_settled = 10s

pub fn expect_slight(comparison: Comparison) {
  expect comparison.shift() <= slight_shift and comparison.ratio_error() <= slight_ratio_error
}

// The delay shifts by no more than the error in the drift explains, and is steered back in time.
pub fn expect_steered_back(call: Call) {
  comparison = compare(call)
  expect comparison.unexplained_shift()
    <= most_unexplained(call, has_slips_owed: call.consumer.is_scheduled)
  expect_slight(comparison.since(call.length - time_settled))
}

// The same, for a call whose expected drift may be large or wrong. Its ratio may then be far from
// the other's for a while, so a backlog drains later, and the two may owe different slips.
pub fn expect_steered_back_from_expected(call: Call) {
  length = call.length + extra_time_to_drain
  comparison = compare(Call { ..call, length })
  most = most_unexplained(call, has_slips_owed: false) + slewing_shift(call)
  expect comparison.once_paid().unexplained_shift() <= most
  expect comparison.unexplained_shift()
    <= most + if call.consumer.is_scheduled { sawtooth_shift } else { 0.0 }

  ending = comparison.since(length - time_settled)
  expect ending.shift() <= unpaid_shift and ending.once_paid().shift() <= ripple_shift
  expect ending.ratio_error() <= slight_ratio_error
}

fn most_unexplained(call: Call, has_slips_owed: Bool) -> F64 {
  is_early = call.consumer.missed.first < reads_until_measured
  if has_backlog(call) and (is_early or has_slips_owed) { draining_shift } else { slight_shift }
}

fn slewing_shift(call: Call) -> F64 {
  error = (call.producer.ppm - call.consumer.ppm - (call.expected_ppm else 0.0)).abs() / 1e6
  if has_backlog(call) { error * voice.rate * seconds_slewing } else { 0.0 }
}

fn has_backlog(call: Call) -> Bool { call.consumer.missed.end > call.consumer.missed.first }
