// Checks numbered writes and covering against a slow model, which labels each item that it keeps.

import random
import ratematch { Matcher, Placement, Settings }
import ./twitchy { twitchy }

// A run is the items between two breaks.
data Label { run: Int, position: Int }

type Model {
  longest_gap: Int,
  buffer: List<Label> = [],
  // The positions that have had a place in this run.
  placed: Set<Int> = Set(),
  run: Int = 0,
  newest: Int? = none,
  end: Int = 0,
  far_behind: Int = 0,
  is_waiting: Bool = true,
  underruns: Int = 0,
}

fn Model.break_before(edit self, position: Int) {
  @run += 1
  @placed = Set()
  @end = position
}

fn Model.append(edit self) {
  @buffer.push(Label { run: @run, position: @end })
  @placed.add(@end)
  @end += 1
}

fn Model.place_of(self, position: Int) -> Int? { @buffer.find(Label { run: @run, position }) }

fn Model.underrun(edit self) {
  if not @is_waiting { @underruns += 1 }
  @is_waiting = true
}

// Returns the answer, and how many items the block is a report of.
fn Model.block(edit self, first: Int, count: Int) -> (Placement, Int) {
  var newest = @newest else first - 1
  last = first + count - 1
  is_far_behind = newest - last - 1 > twitchy.capacity
  is_jump = first - newest - 1 > @longest_gap
  if @newest is none or is_jump or (is_far_behind and @far_behind >= twitchy.capacity) {
    @break_before(first)
    newest = first - 1
  }

  if is_far_behind { @far_behind += count }
  if last > newest { @far_behind = 0 }

  var answer = Placement {}, is_refused = false
  most = if @is_waiting { twitchy.target } else { twitchy.capacity }
  while @end < first and @buffer.size + count < most {
    @append()
    answer.stand_ins += 1
  }

  if @end < first { @break_before(first) }
  for position in first..first + count {
    if position > newest and @placed.has(position) and @place_of(position) is none {
      @break_before(position)
      @underrun()
    }

    if @place_of(position) is some(place) {
      if answer.overwriting == 0 { answer.place = place }
      answer.overwriting += 1
    } else if position <= newest {
      answer.skipped += 1
    } else if @buffer.size < twitchy.capacity {
      @append()
      answer.stored += 1
    } else {
      is_refused = true
    }
  }

  if is_refused { @break_before(first + count) }
  @newest = max(newest, first + count - 1)
  (answer, max(first + count - 1 - newest, 0))
}

fn Model.cover_to(edit self, fill: Int) -> Int {
  newest = @newest else return 0
  before = @buffer.size
  while not @is_waiting and @buffer.size < min(fill, twitchy.capacity) {
    if @end - newest > @longest_gap { break }
    @append()
  }

  @buffer.size - before
}

// `taken` is none if the matcher's read returned none.
fn Model.read(edit self, taken: Int?) {
  if @buffer.size >= twitchy.target { @is_waiting = false }
  if taken is some(count) { @buffer.remove_range(0, count) } else { @underrun() }
}

test "any mix of calls gets the model's answers and totals" (seed: u16) {
  var rng = random.new(seed), now = 0s
  longest_gap = [0, 3, 10, 24, 60][rng.below(5)]
  var matcher = Matcher(Settings { ..twitchy, longest_gap }), model = Model { longest_gap }
  var offered = 0, stand_ins = 0, skipped = 0, overwriting = 0

  // In some runs, most blocks are about as far behind as the capacity.
  chance_behind = [0.0, 0.8][rng.below(2)]
  for _ in 0..600 {
    now += rng.below(4000) * 1us
    count = rng.between(1, 7)
    match rng.below(60) {
      0 => {
        model.buffer.remove_range(0, matcher.discard_to(4 * count))
        if 4 * count < twitchy.target { model.is_waiting = true }
      }
      1 => {
        matcher.forget_numbering()
        model.newest = none
      }
      2 => {
        offered += count
        for _ in 0..matcher.write(now, count) { model.append() }
        model.newest = none
      }
      3..=27 => {
        reach = [0, 6, 6, 30][rng.below(4)]
        behind = if rng.chance(chance_behind) { 30 } else { 0 }
        first = (model.newest else 0) + 1 - behind + rng.between(-reach, reach)
        (answer, _) = model.block(first, count)
        expect matcher.write_numbered(now, count, first) == answer
        offered += count
        stand_ins += answer.stand_ins
        skipped += answer.skipped
        overwriting += answer.overwriting
      }
      28..=37 => {
        fill = rng.below(30)
        appended = model.cover_to(fill)
        expect matcher.cover_to(fill) == appended
        stand_ins += appended
      }
      38..=43 => model.read(matcher.convert(now, count, lookahead: 1)?.taken)
      else => model.read(matcher.schedule(now, count, (place, _) => place % 2 == 0)?.taken)
    }

    totals = matcher.ledger
    expect totals.buffered == model.buffer.size and totals.stand_ins == stand_ins
    expect totals.skipped == skipped and totals.overwriting == overwriting
    expect offered == skipped + overwriting + (totals.written - stand_ins) + totals.refused
    expect matcher.underruns == model.underruns and matcher.is_filling == model.is_waiting
  }
}

// A long silence may count as a pause instead, which sparse_talk.tests covers.
test "among short gaps, the drift is that of plain writes of what each block advances by" (
  seed: u8,
) {
  var rng = random.new(seed), model = Model { longest_gap: 20 }, estimates = 0
  settings = Settings { ..twitchy, max_trim: 1000, response_time: 1s, longest_gap: 20 }
  var numbered = Matcher(settings), plain = Matcher(settings)
  for n in 0..1500 {
    at = n * 3999us
    if rng.chance(0.8) {
      first = 4 * n + 1000 * (n / 500) - if rng.chance(0.1) { rng.below(12) } else { 0 }
      _ = numbered.write_numbered(at, 4, first)
      _ = plain.write(at, model.block(first, 4).1)
    }

    _ = numbered.cover_to(rng.below(30))
    if rng.chance(0.01) { _ = numbered.discard_to(rng.below(24)) }
    _ = numbered.convert(n * 4ms, 4)
    _ = plain.convert(n * 4ms, 4)
    expect numbered.drift_ppm() == plain.drift_ppm()
    if plain.drift_ppm() is not none { estimates += 1 }
  }

  expect estimates > 0
}

test "numbering writes consecutively changes no answer" (seed: u16, first: i32) {
  var rng = random.new(seed), now = 0s, position = Int(first)
  var plain = Matcher(twitchy)
  var numbered = Matcher(Settings { ..twitchy, longest_gap: rng.below(3) })
  for _ in 0..500 {
    now += rng.below(4000) * 1us
    count = rng.below(7)
    match rng.below(41) {
      0 => expect numbered.discard_to(4 * count) == plain.discard_to(4 * count)
      1..=20 => {
        stored = plain.write(now, count)
        expect numbered.write_numbered(now, count, position) == Placement { stored }
        position += count
      }
      21..=25 => expect numbered.convert(now, count) == plain.convert(now, count)
      else => {
        expect numbered.schedule(now, count, (place, _) => place == 2)
          == plain.schedule(now, count, (place, _) => place == 2)
      }
    }

    expect numbered.ledger == plain.ledger and numbered.underruns == plain.underruns
    expect numbered.goal == plain.goal and numbered.drift_ppm() == plain.drift_ppm()
    expect numbered.smoothed_fill() == plain.smoothed_fill()
  }
}
