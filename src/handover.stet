// Deciding which reading counts where a site's readings overlap, as they do when one volunteer
// takes over from another.
import ./local_time { Span }
import ./series {
  Reading, are_in_sequence, in_order, is_measured, never_overlap, seconds_in, times_measured,
}

// Returns the parts of the readings that count, earliest first. Each second goes to the newest
// reading that covers it, or to the quietest of those that started together. So an older reading
// counts again if it outlasts the newer one, and no measured second is lost.
pub fn hand_over(readings: [Reading]) -> List<Reading> {
  claim terminates
  claim never panics
  claim every part in result { is_rightful(part, readings) }

  // No second is counted twice, and none is lost or invented.
  claim are_in_sequence(result)
  claim every second: Int { is_measured(result, second) == is_measured(readings, second) }

  // Where no readings overlap, they're only put in order.
  claim if never_overlap(readings) { result == in_order(readings) }

  queue = in_turn(readings)
  prove if never_overlap(readings) { are_in_sequence(queue) and queue == in_order(readings) } by {
    only_one_order(readings, queue)
  }

  sweep(queue)
}

// Goes from each reading's start to the next one's, giving the time to whichever is in charge.
fn sweep(queue: [Reading]) -> List<Reading> {
  proved require are_in_turn(queue)
  claim terminates
  claim never panics
  claim every part in result { is_rightful(part, queue) }
  claim are_in_sequence(result)
  claim every second: Int { is_measured(result, second) == is_measured(queue, second) }
  claim if are_in_sequence(queue) { result == queue }

  var parts = List<Reading>()

  // The readings that have started and may have seconds left. The last of them is in charge.
  var running = List<Reading>()
  for index, reading in queue {
    invariant are_in_turn(running) and every one in running { queue[..index].has(one) }

    // Every second before this reading's start has been given out.
    invariant are_parts_until(parts, queue, start_of(queue, index))

    // A reading is only dropped once it has ended, which is why no second is lost.
    invariant every one in queue[..index] {
      running.has(one) or one.span.end <= start_of(queue, index)
    }

    running.push(reading)
    var at = reading.span.start
    next_start = start_of(queue, index + 1)
    while at < next_start {
      invariant reading.span.start <= at <= next_start
      invariant every one in queue[..index + 1] { running.has(one) or one.span.end <= at }
      invariant are_parts_until(parts, queue, at)
      invariant if are_in_sequence(queue) {
        (at == reading.span.start and running.last() == reading and parts == queue[..index])
          or (at == reading.span.end and parts == queue[..index + 1])
      }

      decreases (running.size, next_start - at)

      current = running.last() else break
      if current.span.end <= at {
        _ = running.pop()
      } else {
        end = min(current.span.end, next_start)
        parts.push(Reading { span: Span { start: at, end }, level: current.level })
        at = end
      }
    }
  }

  parts
}

// After the last reading, no other ever starts.
fn start_of(queue: [Reading], index: Int) -> Int {
  queue.get(index)?.span.start else Int.max_value()
}

// Each reading takes over from those before it. Only identical ones tie, so the order in which they
// were given is forgotten.
fn in_turn(readings: [Reading]) -> List<Reading> {
  claim terminates
  claim never panics
  claim is_permutation(result, readings) and are_in_turn(result)

  readings.sorted_by(reading => (reading.span.start, -reading.level, reading.span.end))
}

// The readings that a site's figures go by.
pub spec fn counted(readings: [Reading], handover: Bool) -> [Reading] {
  if handover { hand_over(readings) } else { readings }
}

// The part is from one of the readings, and any other that shares a second with it gives way.
pub spec fn is_rightful(part: Reading, readings: [Reading]) -> Bool {
  any source in readings {
    source.level == part.level
      and source.span.start <= part.span.start
      and part.span.end <= source.span.end
      and every other in readings {
        seconds_in(other, part.span) == 0 or gives_way(other, source)
      }
  }
}

// It started earlier than the other, or in the same second and is no quieter.
pub spec fn gives_way(reading: Reading, other: Reading) -> Bool {
  reading.span.start < other.span.start
    or (reading.span.start == other.span.start and reading.level >= other.level)
}

spec fn are_in_turn(readings: [Reading]) -> Bool {
  every later in 0..readings.size {
    every earlier in 0..later { gives_way(readings[earlier], readings[later]) }
  }
}

// The parts are right for all the seconds before `until`, and have no others.
spec fn are_parts_until(parts: [Reading], queue: [Reading], until: Int) -> Bool {
  are_in_sequence(parts)
    and (every part in parts { part.span.end <= until and is_rightful(part, queue) })
    and every second: Int {
      if second < until and is_measured(queue, second) { is_measured(parts, second) }
    }
}

// The order in which readings are given never changes what counts.
pub proof fn same_parts_in_any_order(given: [Reading], shuffled: [Reading]) {
  require is_permutation(given, shuffled)
  claim hand_over(given) == hand_over(shuffled)
  claim if never_overlap(given) { in_order(given) == in_order(shuffled) }

  permutation_sorted(
    in_turn(given),
    in_turn(shuffled),
    (a, b) => (a.span.start, -a.level, a.span.end) < (b.span.start, -b.level, b.span.end),
  )
  if never_overlap(given) {
    only_one_order(given, in_turn(given))
    only_one_order(shuffled, in_turn(shuffled))
  }
}

// Readings that don't overlap can be in order of their starts in just one way.
proof fn only_one_order(readings: [Reading], queue: [Reading]) {
  require never_overlap(readings) and is_permutation(queue, readings) and are_in_turn(queue)
  claim are_in_sequence(queue) and queue == in_order(readings)

  prove every later in 0..queue.size {
    every earlier in 0..later { queue[earlier].span.end <= queue[later].span.start }
  } by {
    prove times_measured(queue, queue[later].span.start) <= 1
  }
}
