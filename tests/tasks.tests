// A producer and a consumer usually run as separate tasks, which share the matcher and the buffer.

import ratematch { Matcher, Settings }
import tasks

shared port Link = Pipe { send, receive }

type Pipe { matcher: Matcher, start: MonotonicTime, buffer: List<Int> = [] }

fn Pipe.send(edit self, now: MonotonicTime, item: Int) {
  stored = @matcher.write(now - @start, 1) catch e { panic("{e}") }
  if stored == 1 { @buffer.push(item) }
}

fn Pipe.receive(edit self, now: MonotonicTime) -> Int? {
  made = try (@matcher.schedule(now - @start, 1, (place, _) => @buffer[place] % 5 == 0) catch e {
    panic("{e}")
  })

  item = @buffer[made.source(0)]
  @buffer.remove_range(0, made.taken)
  item
}

fn tick(start: MonotonicTime, period: Duration, count: Int, act: fn(Int)) {
  for n in 0..count {
    _ = tasks.sleep(max(start + n * period - Clock.monotonic(), 0s))
    act(n)
  }
}

test "two tasks with different clocks lose only harmless items" {
  settings = Settings {
    rate: 10.0,
    target: 6,
    capacity: 12,
    max_trim: 50_000,
    max_slew: 10_000,
    response_time: 5s,
  }

  simulate(only: [], () => {
    start = Clock.monotonic()
    var received = List<Int>()
    with Link = Pipe { matcher: Matcher(settings), start } {
      _ = tasks.all(
        () => tick(start, 100ms, 500, _ => {
          if Link.receive(Clock.monotonic()) is some(item) { received.push(item) }
        }),
        () => tick(start, 98ms, 510, item => Link.send(Clock.monotonic(), item)),
      )
    }

    expect received.is_sorted() and received.size > 490
    expect every item in 0..500 { item % 5 == 0 or received.count(each => each == item) == 1 }
  })
}
