// Compares whole surveys with a slow model that's written from the spec. The model labels every
// 20-minute slot of a few days around a New Year, and calls none of the library's code.
import ./assessment { Assessment, Coverage, Limits }
import ./calendar { Extension }
import ./decibels { Decibels }
import ./helpers { time_at }
import ./hours { Hours }
import ./local_time { Span }
import ./series { Reading }
import ./survey { Plan, Report, Survey }
import ./timetable { Kind, Period }

const slot_seconds = 1200
const slots_per_day = 72

table Zone | day: Int | night: Int | extension: Int {
  homes    | 55       | 45         | 65
  shops    | 66       | 56         | 76
}

// Nights 0 and 1 begin in 2026, and nights 2 and 3 in 2027.
type Night = Int where 0 <= it <= 3
type Dawn = Int where 0 <= it <= 21
type Dusk = Int where 60 <= it < slots_per_day
type Slots = Int where 1 <= it <= 40
type Loudness = Int where 40 <= it <= 80

data Declared { night: Night, zone: Zone, start: u8, length: Slots }
data Measured { gap: Slots?, length: Slots, level: Loudness }

data World {
  dawn: Dawn,
  dusk: Dusk,
  allowed: Night,
  coverage: Coverage,
  declared: List<Declared>,
  measured: List<Measured>,
}

// These lay out the inputs, for both the model and the library.

fn World.slots_of(self, declared: Declared) -> (Int, Int) {
  night_length = slots_per_day - @dusk + @dawn
  start = declared.night * slots_per_day + @dusk + Int(declared.start) % night_length
  (start, start + declared.length)
}

// Readings follow one another for five days, which is past the last night that can be declared.
fn World.readings(self) -> List<(Int, Int, Int)> {
  var readings = List<(Int, Int, Int)>(), at = 0
  for one in @measured {
    if at > 5 * slots_per_day { break }
    at += one.gap else 0
    readings.push((at, at + one.length, one.level))
    at += one.length
  }

  readings
}

fn span(start: Int, end: Int) -> Span {
  origin = time_at("2026-12-30 00:00")
  Span { start: origin + start * slot_seconds, end: origin + end * slot_seconds }
}

// The model.

fn World.is_declared(self, night: Int) -> Bool { @declared.any(one => one.night == night) }

fn World.is_granted(self, night: Int) -> Bool {
  earlier =
    [0, 1, 2, 3].count(other => other / 2 == night / 2 and other < night and @is_declared(other))
  @is_declared(night) and earlier < @allowed
}

fn World.kind(self, zone: Zone, slot: Int) -> Kind {
  if @dawn <= slot.floor_mod(slots_per_day) < @dusk { return :day }
  for one in @declared {
    (start, end) = @slots_of(one)
    if one.zone == zone and start <= slot < end and @is_granted(one.night) { return :extension }
  }

  :night
}

fn World.expected(self, zone: Zone) -> List<Assessment> {
  var heard = Map<Int, Int>()
  for (start, end, level) in @readings() {
    for slot in start..end { heard[slot] = level }
  }

  slots = List.filled_by(9 * slots_per_day, index => index - slots_per_day)
  runs = slots.chunks_by(slot => @kind(zone, slot))
  first = runs.find_where(run => run.any(slot => heard.has(slot))) else return []
  last = runs.find_last_where(run => run.any(slot => heard.has(slot))) else return []
  runs[first..last + 1].map(
    run => @judged(zone, run, run.filter(slot => heard.has(slot)).map(slot => heard[slot]))
  )
}

fn World.judged(self, zone: Zone, run: [Int], levels: [Int]) -> Assessment {
  kind = @kind(zone, run[0])
  limit = match kind {
    :day => zone.day
    :night => zone.night
    :extension => zone.extension
  }

  var energy = 0.0
  for level in levels { energy += 10.0.pow(F64(level) / 10.0) / F64(levels.size) }
  tenths = if levels.is_empty() { none } else { (100.0 * energy.log10()).round().to_int() }
  is_covered = levels.size * 100 >= run.size * @coverage
  Assessment {
    period: Period { kind, span: span(run[0], run[0] + run.size) },
    limit: Decibels(limit),
    measured_seconds: levels.size * slot_seconds,
    seconds_above: levels.count(level => level > limit) * slot_seconds,
    level: tenths.map(units => Decibels.units(units)),
    verdict: if is_covered and tenths is some(units) {
      if units > limit * 10 { :over } else { :within }
    } else {
      none
    },
  }
}

// The library, with one site in each zone. Both hear the same readings.
fn World.report(self) -> Report {
  var survey = Survey(Plan {
    hours: Hours { day_starts: @dawn * slot_seconds, night_starts: @dusk * slot_seconds },
    zones: Map.of(
      Zone.all,
      zone => (
        Text(zone.name),
        Limits {
          day: Decibels(zone.day),
          night: Decibels(zone.night),
          extension: Decibels(zone.extension),
        },
      ),
    ),
    sites: Map.of(Zone.all, zone => ("by the {zone.name}", Text(zone.name))),
    extensions: @declared.map(one => {
      (start, end) = @slots_of(one)
      Extension { name: "Festival", zones: [one.zone.name], span: span(start, end) }
    }),
    extensions_per_year: @allowed,
    min_coverage: @coverage,
  })

  for (start, end, level) in @readings().reversed() {
    reading = Reading { span: span(start, end), level: Decibels(level) }
    for zone in Zone.all { survey.add("by the {zone.name}", reading) }
  }

  survey.report()
}

test "a survey agrees with the model" (world: World) {
  report = world.report()
  for index, zone in Zone.all {
    expect report.sites[index].findings.periods == world.expected(zone)
  }

  dates = ["2026-12-30", "2026-12-31", "2027-01-01", "2027-01-02"]
  declared = [0, 1, 2, 3].filter(night => world.is_declared(night))
  expect report.years.flat_map(
    year => year.nights.map(night => "{year.year} {night.date} {night.is_granted}")
  ) == declared.map(night => "{2026 + night / 2} {dates[night]} {world.is_granted(night)}")
  for year in report.years {
    expect year.used == year.nights.count(night => night.is_granted)
  }
}
