// Deciding which reading counts where a site's readings overlap, as they do when one volunteer
// takes over from another.
import ./local_time { Span, Time }
import ./series {
  Reading, are_in_sequence, in_order, is_measured, never_overlap, seconds_in, times_measured,
}

// Returns the parts of the readings that count, earliest first. Each second goes to the newest
// reading that covers it, or to the quietest of those that started together. So an older reading
// counts again if it outlasts the newer one, and no measured second is lost.
pub fn hand_over(readings: [Reading]) -> List<Reading> {
  claim terminates
  claim never panics
  claim every part in result { is_rightful(part, readings) }

  // No second is counted twice, and none is lost or invented.
  claim are_in_sequence(result)
  claim every second: Int { is_measured(result, second) == is_measured(readings, second) }

  // Where no readings overlap, they're only put in order.
  claim if never_overlap(readings) { result == in_order(readings) }

  queue = in_turn(readings)
  prove if never_overlap(readings) { are_in_sequence(queue) and queue == in_order(readings) } by {
    only_one_order(readings, queue)
  }

  sweep(queue)
}

// Goes from each reading's start to the next one's, giving the time to whichever is in charge.
fn sweep(queue: [Reading]) -> List<Reading> {
  proved require are_in_turn(queue)
  claim terminates
  claim never panics
  claim every part in result { is_rightful(part, queue) }
  claim are_in_sequence(result)
  claim every second: Int { is_measured(result, second) == is_measured(queue, second) }
  claim if are_in_sequence(queue) { result == queue }

  var parts = List<Reading>()

  // The readings that have started and may have seconds left. The last of them is in charge.
  var running = List<Reading>()
  for index, reading in queue {
    invariant are_in_turn(running) and every one in running { queue[..index].has(one) }

    // Every second before this reading's start has been given out.
    invariant are_parts_until(parts, queue, start_of(queue, index))

    // A reading is only dropped once it has ended, which is why no second is lost.
    invariant every one in queue[..index] {
      running.has(one) or one.span.end <= start_of(queue, index)
    }

    running.push(reading)
    var at = reading.span.start
    next_start = start_of(queue, index + 1)
    while at < next_start {
      invariant reading.span.start <= at <= next_start
      invariant every one in queue[..index + 1] { running.has(one) or one.span.end <= at }
      invariant are_parts_until(parts, queue, at)
      invariant if are_in_sequence(queue) {
        (at == reading.span.start and running.last() == reading and parts == queue[..index])
          or (at == reading.span.end and parts == queue[..index + 1])
      }

      decreases (running.size, next_start - at)

      current = running.last() else break
      if current.span.end <= at {
        _ = running.pop()
      } else {
        end = min(current.span.end, next_start)
        parts.push(Reading { span: Span { start: at, end }, level: current.level })
        at = end
      }
    }
  }

  parts
}

// After the last reading, no other ever starts.
fn start_of(queue: [Reading], index: Int) -> Int {
  queue.get(index)?.span.start else Int.max_value()
}

// How many seconds two or more readings cover, and the longest unbroken stretch of those. Of equal
// stretches it has the earliest, and if there are no such seconds it has none.
pub data OverlapDetails { seconds: Int, longest_stretch: Span? }

// Each second counts once, however many readings cover it.
pub fn overlap_in(readings: [Reading]) -> OverlapDetails {
  claim terminates
  claim never panics
  claim result.seconds == seconds_measured_twice(readings)
  claim is_longest_stretch(result.longest_stretch, readings)

  queue = in_turn(readings)
  var total = 0, latest: Span? = none, longest: Span? = none

  // The latest ends of the seconds that the readings so far cover once, and twice.
  var measured_until = Int.min_value(), counted_until = Int.min_value()
  for index, reading in queue {
    invariant total == seconds_measured_twice(queue[..index])
    invariant is_longest_stretch(longest, queue[..index])
    invariant is_latest_stretch(latest, queue[..index])
    invariant counted_until == (latest?.end else Int.min_value())
    invariant every second: Int {
      if second >= start_of(queue, index) {
        (times_measured(queue[..index], second) >= 1) == (second < measured_until)
          and (times_measured(queue[..index], second) >= 2) == (second < counted_until)
      }
    }

    start = max(reading.span.start, counted_until)
    end = min(reading.span.end, measured_until)
    proof one_more_stretch(queue[..index], queue[..index + 1], start, end, end_of_time)
    if start < end {
      total += end - start
      counted_until = end
      stretch = if latest is some(last) and last.end == start {
        Span { start: last.start, end }
      } else {
        Span { start, end }
      }

      proof only_latest_grows(queue[..index], queue[..index + 1], stretch)
      latest = stretch
      if stretch.seconds() > (longest?.seconds() else 0) { longest = stretch }
    }

    measured_until = max(measured_until, reading.span.end)
  }

  proof one_more_stretch(queue, readings, 0, 0, end_of_time)
  OverlapDetails { seconds: total, longest_stretch: longest }
}

// Each reading takes over from those before it. Only identical ones tie, so the order in which they
// were given is forgotten.
fn in_turn(readings: [Reading]) -> List<Reading> {
  claim terminates
  claim never panics
  claim is_permutation(result, readings) and are_in_turn(result)

  readings.sorted_by(reading => (reading.span.start, -reading.level, reading.span.end))
}

// The readings that a site's figures go by.
pub spec fn counted(readings: [Reading], handover: Bool) -> [Reading] {
  if handover { hand_over(readings) } else { readings }
}

// Every reading lies between these times, which are a trillion seconds either side of 1970.
const start_of_time = -1_000_000_000_000
const end_of_time = 1_000_000_000_000

pub spec fn seconds_measured_twice(readings: [Reading]) -> Int {
  measured_twice_before(readings, end_of_time)
}

spec fn measured_twice_before(readings: [Reading], until: Int) -> Int {
  range_list(start_of_time, until).count(second => times_measured(readings, second) >= 2)
}

pub spec fn OverlapDetails.describes(self, readings: [Reading]) -> Bool {
  @seconds == seconds_measured_twice(readings) and is_longest_stretch(@longest_stretch, readings)
}

// Every second of the span was measured more than once.
pub spec fn is_stretch(span: Span, readings: [Reading]) -> Bool {
  every second in span.start..span.end { times_measured(readings, second) >= 2 }
}

// No stretch is longer, and none as long is earlier. There's none only if no readings overlap.
pub spec fn is_longest_stretch(found: Span?, readings: [Reading]) -> Bool {
  longest = found else return never_overlap(readings)
  is_stretch(longest, readings) and every other: Span {
    if is_stretch(other, readings) {
      other.end - other.start < longest.end - longest.start
        or (other.end - other.start == longest.end - longest.start and longest.start <= other.start)
    }
  }
}

// The stretch can't be made to start any earlier, and there's no other after it.
spec fn is_latest_stretch(found: Span?, readings: [Reading]) -> Bool {
  latest = found else return never_overlap(readings)
  is_stretch(latest, readings)
    and times_measured(readings, latest.start - 1) < 2
    and every second: Int { second < latest.end or times_measured(readings, second) < 2 }
}

// The part is from one of the readings, and any other that shares a second with it gives way.
pub spec fn is_rightful(part: Reading, readings: [Reading]) -> Bool {
  any source in readings {
    source.level == part.level
      and source.span.start <= part.span.start
      and part.span.end <= source.span.end
      and every other in readings {
        seconds_in(other, part.span) == 0 or gives_way(other, source)
      }
  }
}

// It started earlier than the other, or in the same second and is no quieter.
pub spec fn gives_way(reading: Reading, other: Reading) -> Bool {
  reading.span.start < other.span.start
    or (reading.span.start == other.span.start and reading.level >= other.level)
}

spec fn are_in_turn(readings: [Reading]) -> Bool {
  every later in 0..readings.size {
    every earlier in 0..later { gives_way(readings[earlier], readings[later]) }
  }
}

// The parts are right for all the seconds before `until`, and have no others.
spec fn are_parts_until(parts: [Reading], queue: [Reading], until: Int) -> Bool {
  are_in_sequence(parts)
    and (every part in parts { part.span.end <= until and is_rightful(part, queue) })
    and every second: Int {
      if second < until and is_measured(queue, second) { is_measured(parts, second) }
    }
}

// The order in which readings are given never changes what counts, or the overlap.
pub proof fn same_in_any_order(given: [Reading], shuffled: [Reading]) {
  require is_permutation(given, shuffled)
  claim hand_over(given) == hand_over(shuffled)
  claim seconds_measured_twice(given) == seconds_measured_twice(shuffled)
  claim if never_overlap(given) { in_order(given) == in_order(shuffled) }

  permutation_sorted(
    in_turn(given),
    in_turn(shuffled),
    (a, b) => (a.span.start, -a.level, a.span.end) < (b.span.start, -b.level, b.span.end),
  )
  one_more_stretch(given, shuffled, 0, 0, end_of_time)
  if never_overlap(given) {
    only_one_order(given, in_turn(given))
    only_one_order(shuffled, in_turn(shuffled))
  }
}

// Readings that don't overlap can be in order of their starts in just one way.
proof fn only_one_order(readings: [Reading], queue: [Reading]) {
  require never_overlap(readings) and is_permutation(queue, readings) and are_in_turn(queue)
  claim are_in_sequence(queue) and queue == in_order(readings)

  prove every later in 0..queue.size {
    every earlier in 0..later { queue[earlier].span.end <= queue[later].span.start }
  } by {
    prove times_measured(queue, queue[later].span.start) <= 1
  }
}

// If the seconds from `start` to `end` are the only ones that are newly measured twice, the count
// grows by just those.
proof fn one_more_stretch(before: [Reading], after: [Reading], start: Int, end: Int, until: Int) {
  require start_of_time <= start and start_of_time <= until <= end_of_time
  require every second: Int {
    if start <= second < end {
      times_measured(before, second) < 2 and times_measured(after, second) >= 2
    } else {
      (times_measured(before, second) >= 2) == (times_measured(after, second) >= 2)
    }
  }

  claim measured_twice_before(after, until)
    == measured_twice_before(before, until) + max(0, min(end, until) - start)
  decreases until - start_of_time

  if until > start_of_time { one_more_stretch(before, after, start, end, until - 1) }
}

// If the latest stretch has every second that is newly measured twice, it holds any new stretch.
proof fn only_latest_grows(before: [Reading], after: [Reading], latest: Span) {
  require is_latest_stretch(latest, after)
  require every second: Int {
    latest.has(second) or times_measured(before, second) >= 2 or times_measured(after, second) < 2
  }

  claim every other: Span {
    if is_stretch(other, after) {
      is_stretch(other, before) or (latest.start <= other.start and other.end <= latest.end)
    }
  }
}
