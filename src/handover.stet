// Deciding which reading counts where a site's readings overlap, as they do when one volunteer
// takes over from another.
import ./local_time { Span }
import ./series { Reading }

// Returns the parts of the readings that count, earliest first. Each second goes to the newest
// reading that covers it, or to the quietest of those that started together. So an older reading
// counts again if it outlasts the newer one, and no measured second is lost.
pub fn hand_over(readings: [Reading]) -> List<Reading> {
  queue = in_turn(readings)
  var parts = List<Reading>()

  // The readings that have started and may have seconds left. The last of them is in charge.
  var running = List<Reading>()
  for index, reading in queue {
    running.push(reading)
    var at = reading.span.start
    next_start = queue.get(index + 1)?.span.start else Int.max_value()
    while at < next_start {
      current = running.last() else break
      if current.span.end <= at {
        _ = running.pop()
      } else {
        end = min(current.span.end, next_start)
        parts.push(Reading { span: Span { start: at, end }, level: current.level })
        at = end
      }
    }
  }

  parts
}

// Counts the seconds that two or more readings cover. Each counts once, however many there are.
pub fn overlap_seconds(readings: [Reading]) -> Int {
  var total = 0

  // The latest ends of the seconds that the readings so far cover once, and twice.
  var measured_until = Int.min_value(), counted_until = Int.min_value()
  for reading in in_turn(readings) {
    start = max(reading.span.start, counted_until)
    end = min(reading.span.end, measured_until)
    if start < end {
      total += end - start
      counted_until = end
    }

    measured_until = max(measured_until, reading.span.end)
  }

  total
}

// The readings that a site's figures go by.
pub spec fn counted(readings: [Reading], handover: Bool) -> [Reading] {
  if handover { hand_over(readings) } else { readings }
}

// Each reading takes over from those before it. Only identical ones tie, so the order in which they
// were given is forgotten.
fn in_turn(readings: [Reading]) -> List<Reading> {
  readings.sorted_by(reading => (reading.span.start, -reading.level, reading.span.end))
}
