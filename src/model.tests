// Compares whole surveys with a slow model that's written from the spec. The model labels every
// 20-minute slot of a few days around a New Year, and calls none of the library's code.
import ./assessment { Assessment, Coverage, Limits }
import ./calendar { Extension, LateNight, YearUsage }
import ./decibels { Decibels, Level }
import ./episode { Episode }
import ./helpers { date, time_at }
import ./hours { Hours }
import ./local_time { Span }
import ./series { Reading }
import ./site { Findings }
import ./survey { Plan, SiteEpisodes, SiteReport, Survey }
import ./timetable { Kind, Period }

const slot_seconds = 1200
const slots_per_day = 72

table Zone | day: Int | night: Int | extension: Int {
  homes    | 55       | 45         | 65
  shops    | 66       | 56         | 76
  wards    | 52       | 42         | 48
}

// Two sites share a zone, and neither the names nor the zones are in order.
table Site | zone: Zone {
  park     | :homes
  market   | :shops
  lane     | :homes
  hospital | :wards
}

type Festival = visarjan | diwali

// Nights 0 and 1 begin in 2026, and nights 2 and 3 in 2027.
type Night = Int where 0 <= it <= 3
const night_dates: List<Text> = ["2026-12-30", "2026-12-31", "2027-01-01", "2027-01-02"]

type Dawn = Int where 0 <= it <= 21
type Dusk = Int where 60 <= it <= slots_per_day
type Slots = Int where 1 <= it <= 40
type Dip = Int where 0 <= it <= 20  // In slots.
type Loudness = Int where 40 <= it <= 80
type Zones = List<Zone> where 1 <= it.size <= 3

// An extension covers one slot of its night, and may go on for some slots on either side of it.
data Declared {
  name: Festival,
  night: Night,
  zones: Zones,
  slot: u8,
  before: Slots?,
  after: Slots?,
}

// The rows of all the sites are added in order of `turn`.
data Measured { gap: Slots?, length: Slots, level: Loudness, turn: u8 }

// A gap row may be anywhere, so it may overlap readings and other gaps.
type Start = Int where 0 <= it <= 5 * slots_per_day
data Failed { site: Site, start: Start, length: Slots, turn: u8 }

// So may a relief, which is a reading that only a survey with handovers is given. Its start is on a
// coarser grid, so that some start together.
type Shift = Int where 0 <= it <= 30
data Relief { site: Site, shift: Shift, length: Slots, level: Loudness, turn: u8 }

data World {
  dawn: Dawn,
  dusk: Dusk,
  allowed: Night,
  coverage: Coverage,
  declared: List<Declared>,
  measured: [List<Measured>; 4],  // Each site has its own.
  failed: List<Failed>,
  dip: Dip,
} where dusk < dawn + slots_per_day

// These lay out the inputs, for both the model and the library.

// An extension may take in the daytime before its night, and with `may_run_on` the daytime after
// it, but no other night.
fn World.slots_of(self, declared: Declared, may_run_on: Bool = false) -> (Int, Int) {
  midnight = declared.night * slots_per_day
  slot = midnight + @dusk + Int(declared.slot) % (slots_per_day - @dusk + @dawn)
  start = max(slot - (declared.before else 0), midnight + @dawn)
  latest_end = midnight + slots_per_day + (if may_run_on { @dusk } else { @dawn })
  end = min(slot + 1 + (declared.after else 0), latest_end)
  (start, end)
}

data Heard { site: Site, start: Int, end: Int, level: Int?, turn: u8 }

// Readings follow one another for five days, which is past the last night that can be declared.
fn World.readings(self, site: Site, reliefs: [Relief]) -> List<Heard> {
  var readings = List<Heard>(), at = 0
  for one in @measured[Int(site)] {
    if at > 5 * slots_per_day { break }
    at += one.gap else 0
    readings.push(Heard { site, start: at, end: at + one.length, level: one.level, turn: one.turn })
    at += one.length
  }

  for one in reliefs.filter(one => one.site == site) {
    start = 12 * one.shift
    readings.push(Heard { site, start, end: start + one.length, level: one.level, turn: one.turn })
  }

  readings
}

fn World.rows(self, site: Site, reliefs: [Relief]) -> List<Heard> {
  gaps = @failed.filter(one => one.site == site).map(one => Heard {
    site,
    start: one.start,
    end: one.start + one.length,
    level: none,
    turn: one.turn,
  })

  @readings(site, reliefs) + gaps
}

fn span(start: Int, end: Int) -> Span {
  origin = time_at("2026-12-30 00:00")
  Span { start: origin + start * slot_seconds, end: origin + end * slot_seconds }
}

// The model.

fn World.is_declared(self, night: Int) -> Bool { @declared.any(one => one.night == night) }

fn World.runs_on(self, declared: Declared) -> Bool {
  @slots_of(declared, may_run_on: true).1 > (declared.night + 1) * slots_per_day + @dawn
}

fn World.is_granted(self, night: Int) -> Bool {
  earlier =
    [0, 1, 2, 3].count(other => other / 2 == night / 2 and other < night and @is_declared(other))
  @is_declared(night) and earlier < @allowed
}

fn World.kind(self, zone: Zone, slot: Int) -> Kind {
  if @dawn <= slot.floor_mod(slots_per_day) < @dusk { return :day }
  for one in @declared {
    (start, end) = @slots_of(one)
    if one.zones.has(zone) and start <= slot < end and @is_granted(one.night) { return :extension }
  }

  :night
}

// Each level lasted for one slot.
fn average(levels: [Int]) -> Level? {
  if levels.is_empty() { return none }
  var energy = 0.0
  for level in levels { energy += 10.0.pow(F64(level) / 10.0) / F64(levels.size) }
  Level(Decibels.units(try (100.0 * energy.log10()).round().to_int()))
}

// The start and the level of each reading that covers a slot, for each slot that was measured.
fn readings_by_slot(rows: [Heard]) -> Map<Int, List<(Int, Int)>> {
  var covering = Map<Int, List<(Int, Int)>>()
  for one in rows {
    level = one.level else continue
    for slot in one.start..one.end { covering.get_or_insert(slot, []).push((one.start, level)) }
  }

  covering
}

// The level of each measured slot, earliest first. It's that of the newest reading, or of the
// quietest if several are as new.
fn levels_by_slot(rows: [Heard]) -> Map<Int, Int> {
  covering = readings_by_slot(rows)
  Map.of(covering.keys().sorted(), slot => {
    newest = covering[slot].map(one => one.0).max()
    levels = covering[slot].filter(one => one.0 == newest).map(one => one.1)
    (slot, levels.min() else panic("the slot was measured"))
  })
}

fn expected_overlap(rows: [Heard]) -> Int {
  readings_by_slot(rows).count((_, readings) => readings.size > 1) * slot_seconds
}

// Tries each slot that was measured more than once as a start, earliest first.
fn expected_stretch(rows: [Heard]) -> Span? {
  twice = Set.of(readings_by_slot(rows).filter_map((slot, readings) => {
    if readings.size > 1 { slot } else { none }
  }))

  var longest: Span? = none, most = 0
  for start in twice.keys().sorted() {
    var end = start
    while twice.has(end) { end += 1 }
    if end - start > most {
      longest = span(start, end)
      most = end - start
    }
  }

  longest
}

fn World.expected_site(self, site: Site, rows: [Heard]) -> SiteReport {
  heard = levels_by_slot(rows)
  var reported = Set<Int>()
  for row in rows {
    for slot in row.start..row.end { reported.add(slot) }
  }

  periods = @periods(site.zone, heard, reported)
  findings = Findings { periods, level: average(heard.values()) }
  SiteReport { name: site.name, zone: site.zone.name, findings }
}

fn World.periods(self, zone: Zone, heard: Map<Int, Int>, reported: Set<Int>) -> List<Assessment> {
  slots = List.filled_by(9 * slots_per_day, index => index - slots_per_day)
  runs = slots.chunks_by(slot => @kind(zone, slot))
  first = runs.find_where(run => run.any(slot => reported.has(slot))) else return []
  last = runs.find_last_where(run => run.any(slot => reported.has(slot))) else return []
  runs[first..last + 1].map(
    run => @judged(zone, run, run.filter(slot => heard.has(slot)).map(slot => heard[slot]))
  )
}

fn World.judged(self, zone: Zone, run: [Int], levels: [Int]) -> Assessment {
  kind = @kind(zone, run[0])
  limit = match kind {
    :day => zone.day
    :night => zone.night
    :extension => zone.extension
  }

  is_covered = levels.size * 100 >= run.size * @coverage
  Assessment {
    period: Period { kind, span: span(run[0], run[0] + run.size) },
    limit: Decibels(limit),
    measured_seconds: levels.size * slot_seconds,
    seconds_above: levels.count(level => level > limit) * slot_seconds,
    level: average(levels),
    verdict: if is_covered and average(levels) is some(level) {
      if level > Decibels(limit) { :over } else { :within }
    } else {
      none
    },
  }
}

// Takes a period's loud slots in order, and starts a new episode unless just a dip lies between.
fn World.expected_episodes(self, heard: Map<Int, Int>, row: Assessment) -> List<Episode> {
  var groups = List<List<Int>>()
  for slot, level in heard {
    if not row.period.span.has(span(slot, slot + 1).start) { continue }
    if Decibels(level) <= row.limit { continue }
    carries_on = groups.last()?.last() is some(last)
      and slot - last - 1 <= @dip
      and every between in last..slot { heard.has(between) }
    if not carries_on { groups.push([]) }
    groups[groups.size - 1].push(slot)
  }

  groups.map(loud => {
    levels = List.filled_by(loud[loud.size - 1] + 1 - loud[0], index => heard[loud[0] + index])
    loudest = levels.max() else panic("it has a slot")
    loudest_slot = loud.first_where(slot => heard[slot] == loudest) else panic("it's loud")
    Episode {
      span: span(loud[0], loud[0] + levels.size),
      level: average(levels) else panic("it has a slot"),
      loudest: Decibels(loudest),
      loudest_at: span(loudest_slot, loudest_slot + 1).start,
      seconds_above: loud.size * slot_seconds,
      period: row.period,
      limit: row.limit,
      period_verdict: row.verdict,
    }
  })
}

fn World.expected_year(self, year: Int) -> YearUsage? {
  nights = [0, 1, 2, 3].filter(night => 2026 + night / 2 == year and @is_declared(night))
  if nights.is_empty() { return none }
  YearUsage {
    year,
    used: min(nights.size, @allowed),
    allowed: @allowed,
    nights: nights.map(night => @late_night(night)),
  }
}

fn World.late_night(self, night: Int) -> LateNight {
  var names = List<Text>()
  for one in @declared {
    if one.night == night { names.push_unique(one.name.name) }
  }

  LateNight { date: date(night_dates[night]), names, is_granted: @is_granted(night) }
}

// The library.

fn World.plan(self, may_run_on: Bool = false) -> Plan {
  Plan {
    hours: Hours { day_starts: @dawn * slot_seconds, night_starts: @dusk * slot_seconds },
    zones: Map.of(
      Zone.all,
      zone => (
        Text(zone.name),
        Limits {
          day: Decibels(zone.day),
          night: Decibels(zone.night),
          extension: Decibels(zone.extension),
        },
      ),
    ),
    sites: Map.of(Site.all, site => (Text(site.name), Text(site.zone.name))),
    extensions: @declared.map(one => {
      (start, end) = @slots_of(one, may_run_on)
      zones = one.zones.map(zone => Text(zone.name))
      Extension { name: one.name.name, zones, span: span(start, end) }
    }),
    extensions_per_year: @allowed,
    min_coverage: @coverage,
  }
}

fn World.survey(self, handover: Bool, reliefs: [Relief] = []) -> Survey {
  var survey = Survey(@plan(), handover)
  for one in Site.all.flat_map(site => @rows(site, reliefs)).sorted_by(one => one.turn) {
    during = span(one.start, one.end)
    match one.level {
      some(level) => survey.add(one.site.name, Reading { span: during, level: Decibels(level) })
      none => survey.add_gap(one.site.name, during)
    }
  }

  survey
}

fn compare_with_model(world: World, handover: Bool, reliefs: [Relief] = []) {
  survey = world.survey(handover, reliefs)
  report = survey.report()
  sites = Site.all.map(site => (site, world.rows(site, reliefs)))
  expect report.sites == sites.map(((site, rows)) => world.expected_site(site, rows))
  expect report.years == [2026, 2027].filter_map(year => world.expected_year(year))
  expect survey.episodes(world.dip * slot_seconds) == sites.map(((site, rows)) => {
    expected = world.expected_site(site, rows)
    heard = levels_by_slot(rows)
    episodes = expected.findings.periods.flat_map(row => world.expected_episodes(heard, row))
    SiteEpisodes { site: expected, episodes }
  })

  expect survey.overlaps().map((name, seconds) => (name, seconds))
    == sites.map(((site, rows)) => (Text(site.name), expected_overlap(rows)))
  expect survey.overlap_details().map((name, one) => (name, one.seconds, one.longest_stretch))
    == sites.map(
      ((site, rows)) => (Text(site.name), expected_overlap(rows), expected_stretch(rows))
    )
}

test "a survey agrees with the model" (world: World) { compare_with_model(world, handover: false) }

test "a survey with handovers agrees with the model" (world: World, reliefs: List<Relief>) {
  compare_with_model(world, handover: true, reliefs)
}

test "a plan is refused just if an extension ends after its night" (world: World) {
  expected = world.declared.first_where(one => world.runs_on(one))
  _ = Survey(world.plan(may_run_on: true)) catch problem {
    expect expected is some(first) and problem == :runs_past_night(first.name.name)
    return
  }

  expect expected is none
}

test "handovers change nothing where no readings overlap" (world: World) {
  plain = world.survey(handover: false)
  asked = world.survey(handover: true)
  expect asked.report() == plain.report() and asked.episodes() == plain.episodes()
}

// Generated worlds are often short, so this one has every site measure every night, for each
// choice of the hours at which a night may begin and end.
test "a busy survey agrees with the model, wherever its nights begin and end" {
  (dawn, dusk) = each((18, 66), (18, slots_per_day), (1, slots_per_day), (0, 66), (0, 71))
  everywhere: Zones = [:wards, :shops, :homes]
  world = World {
    dawn,
    dusk,
    allowed: each(0, 1, 2),
    coverage: 80,
    declared: [
      Declared { name: :diwali, night: 3, zones: everywhere, slot: 3, before: none, after: 2 },
      Declared { name: :visarjan, night: 1, zones: [:homes], slot: 0, before: 40, after: 8 },
      Declared { name: :diwali, night: 1, zones: [:wards, :shops], slot: 7, before: 1, after: 40 },
      Declared { name: :visarjan, night: 0, zones: [:shops, :homes], slot: 2, before: 9, after: 1 },
      Declared { name: :visarjan, night: 1, zones: [:homes], slot: 12, before: none, after: none },
      Declared { name: :diwali, night: 2, zones: everywhere, slot: 0, before: 40, after: 40 },
    ],
    measured: [regular_readings(3), regular_readings(5), regular_readings(7), regular_readings(11)],
    failed: [
      Failed { site: :park, start: 5 * slots_per_day, length: 40, turn: 0 },
      Failed { site: :park, start: 60, length: 30, turn: 90 },
      Failed { site: :park, start: 70, length: 5, turn: 255 },
    ],
    dip: 7,
  }

  reliefs = List.filled_by(150, index => Relief {
    site: Site.all[index % 4],
    shift: index * 7 % 31,
    length: 1 + index * 11 % 40,
    level: 40 + index * 13 % 41,
    turn: u8.wrap(index * 59),
  })

  handover = each(false, true)
  compare_with_model(world, handover, if handover { reliefs } else { [] })
}

// Readings of one length, with a short gap now and then.
fn regular_readings(length: Slots) -> List<Measured> {
  List.filled_by(90, index => Measured {
    gap: if index % length == 0 { 2 } else { none },
    length,
    level: 40 + index * length % 41,
    turn: u8.wrap(index * 101),
  })
}
