// Measuring the seconds that more than one of a site's readings cover. Which reading counts in
// those seconds is for handover.stet to decide.
import ./local_time { Span }
import ./series { Reading, never_overlap, times_measured }

// How many seconds two or more readings cover, and the longest unbroken stretch of those. Of equal
// stretches it has the earliest, and if there are no such seconds it has none.
pub data OverlapDetails { seconds: Int, longest_stretch: Span? }

// Each second counts once, however many readings cover it.
pub fn overlap_in(readings: [Reading]) -> OverlapDetails {
  claim terminates
  claim never panics
  claim result.seconds == seconds_measured_twice(readings)
  claim is_longest_stretch(result.longest_stretch, readings)

  queue = readings.sorted_by(reading => reading.span.start)
  var total = 0, latest: Span? = none, longest: Span? = none

  // The latest ends of the seconds that the readings so far cover once, and twice.
  var measured_until = Int.min_value(), counted_until = Int.min_value()
  for index, reading in queue {
    invariant total == seconds_measured_twice(queue[..index])
    invariant is_longest_stretch(longest, queue[..index])
    invariant is_latest_stretch(latest, queue[..index])
    invariant counted_until == (latest?.end else Int.min_value())
    invariant every second: Int {
      if index < queue.size and second >= queue[index].span.start {
        (times_measured(queue[..index], second) >= 1) == (second < measured_until)
          and (times_measured(queue[..index], second) >= 2) == (second < counted_until)
      }
    }

    start = max(reading.span.start, counted_until)
    end = min(reading.span.end, measured_until)
    proof count_grows_by_stretch(queue[..index], queue[..index + 1], start, end, end_of_time)
    if start < end {
      total += end - start
      counted_until = end
      stretch = if latest is some(last) and last.end == start {
        Span { start: last.start, end }
      } else {
        Span { start, end }
      }

      proof only_latest_grows(queue[..index], queue[..index + 1], stretch)
      latest = stretch
      if stretch.seconds() > (longest?.seconds() else 0) { longest = stretch }
      prove is_longest_stretch(longest, queue[..index + 1])
    }

    measured_until = max(measured_until, reading.span.end)
  }

  proof same_overlap_in_any_order(queue, readings)
  OverlapDetails { seconds: total, longest_stretch: longest }
}

// Every reading lies between these times, which are a trillion seconds either side of 1970.
const start_of_time = -1_000_000_000_000
const end_of_time = 1_000_000_000_000

pub spec fn seconds_measured_twice(readings: [Reading]) -> Int {
  measured_twice_before(readings, end_of_time)
}

spec fn measured_twice_before(readings: [Reading], until: Int) -> Int {
  range_list(start_of_time, until).count(second => times_measured(readings, second) >= 2)
}

pub spec fn OverlapDetails.describes(self, readings: [Reading]) -> Bool {
  @seconds == seconds_measured_twice(readings) and is_longest_stretch(@longest_stretch, readings)
}

// Every second of the span was measured more than once.
pub spec fn is_stretch(span: Span, readings: [Reading]) -> Bool {
  every second in span.start..span.end { times_measured(readings, second) >= 2 }
}

// No stretch is longer, and none as long is earlier. There's none only if no readings overlap.
pub spec fn is_longest_stretch(found: Span?, readings: [Reading]) -> Bool {
  longest = found else return never_overlap(readings)
  is_stretch(longest, readings) and every other: Span {
    if is_stretch(other, readings) {
      other.end - other.start < longest.end - longest.start
        or (other.end - other.start == longest.end - longest.start and longest.start <= other.start)
    }
  }
}

// The stretch can't be made to start any earlier, and there's no other after it.
spec fn is_latest_stretch(found: Span?, readings: [Reading]) -> Bool {
  latest = found else return never_overlap(readings)
  is_stretch(latest, readings)
    and times_measured(readings, latest.start - 1) < 2
    and every second: Int { second < latest.end or times_measured(readings, second) < 2 }
}

// The order in which readings are given never changes the overlap.
pub proof fn same_overlap_in_any_order(given: [Reading], shuffled: [Reading]) {
  require is_permutation(given, shuffled)
  claim seconds_measured_twice(given) == seconds_measured_twice(shuffled)

  // No second is measured twice in one order and not in the other. So the count grows by an empty
  // stretch, and any empty one will do.
  count_grows_by_stretch(given, shuffled, start: 0, end: 0, until: end_of_time)
}

// If the seconds from `start` to `end` are the only ones that are newly measured twice, the count
// grows by just those.
proof fn count_grows_by_stretch(
  before: [Reading],
  after: [Reading],
  start: Int,
  end: Int,
  until: Int,
) {
  require start_of_time <= start and start_of_time <= until <= end_of_time
  require every second: Int {
    if start <= second < end {
      times_measured(before, second) < 2 and times_measured(after, second) >= 2
    } else {
      (times_measured(before, second) >= 2) == (times_measured(after, second) >= 2)
    }
  }

  claim measured_twice_before(after, until)
    == measured_twice_before(before, until) + max(0, min(end, until) - start)
  decreases until - start_of_time

  if until > start_of_time { count_grows_by_stretch(before, after, start, end, until - 1) }
}

// If the latest stretch has every second that is newly measured twice, it holds any new stretch.
proof fn only_latest_grows(before: [Reading], after: [Reading], latest: Span) {
  require is_latest_stretch(latest, after)
  require every second: Int {
    latest.has(second) or times_measured(before, second) >= 2 or times_measured(after, second) < 2
  }

  claim every other: Span {
    if is_stretch(other, after) {
      is_stretch(other, before) or (latest.start <= other.start and other.end <= latest.end)
    }
  }
}
