// The declared festival extensions, and which of them the allowance grants.
import time { Date }
import ./allowance
import ./hours { Hours }
import ./local_time { Span, StatedSpan }
import ./timetable { Kind, Period, Timetable }

// Permission for loudspeakers in some zones, for some hours of one night. Those may begin in the
// daytime, since notices often say "from 6 am to midnight".
pub data Extension { name: Text, zones: List<Text>, span: StatedSpan }

// An extension has no night hours, or has hours in several nights.
pub data NotOneNight { extension: Text }

// An extension ends in the day after its night, as it does if midnight was typed as 12:00.
pub data RunsPastNight { extension: Text }

pub type Calendar {
  pub readonly hours: Hours,
  pub readonly nights_per_year: Size,
  pub readonly extensions: List<Extension>,
  pub readonly granted: List<Date>,
}
  claim every night in @granted { @granted.count(other => other == night) == 1 }
  claim every year: Int { allowance.used_in(@granted, year) <= @nights_per_year }

  // No extension ends later than its night, whether or not it's granted.
  claim every extension in @extensions { @hours.ends_by_dawn(extension.span) }

  // Only a declared night is granted, and one is refused only if earlier ones used up its year.
  claim every night in @granted {
    @extensions.any(extension => @hours.only_night_in(extension.span) == night)
  }

  claim every extension in @extensions {
    @hours.only_night_in(extension.span) is some(night)
      and (@granted.has(night) or allowance.is_used_up_before(@granted, night, @nights_per_year))
  }

pub fn Calendar.new(hours: Hours, nights_per_year: Size, extensions: [Extension]) -> Calendar {
  claim succeeds == every extension in extensions {
    hours.only_night_in(extension.span) is not none and hours.ends_by_dawn(extension.span)
  }

  claim if succeeds {
    result.hours == hours
      and result.nights_per_year == nights_per_year
      and result.extensions == extensions
  }

  // Going over the extensions twice decides which mistake is named. One that doesn't have exactly
  // one night comes before any that runs past its night, wherever they are in the plan.
  declared = extensions.map(extension => {
    hours.only_night_in(extension.span) else fail NotOneNight { extension: extension.name }
  })

  for extension in extensions {
    if hours.ends_in_daytime(extension.span) { fail RunsPastNight { extension: extension.name } }
  }

  Calendar {
    hours,
    nights_per_year,
    extensions,
    granted: allowance.grant(declared, nights_per_year),
  }
}

pub fn Calendar.timetable(self, zone: Str) -> Timetable {
  claim result.hours == @hours

  // A second is extended just if it's in a granted night, and one extension names both it and the
  // zone.
  claim every second: Int {
    (result.kind_at(second) == :extension) == @is_extended(zone, second)
  }

  claim every second: Int { result.kind_at(second) == @kind_at(zone, second) }

  Timetable { hours: @hours, extended: @granted_spans(zone) }
}

fn Calendar.granted_spans(self, zone: Str) -> List<Span> {
  claim every second: Int {
    @hours.is_day(second) or result.any(span => span.has(second)) == @is_extended(zone, second)
  }

  var spans = List<Span>()
  for index, extension in @extensions {
    invariant every second: Int {
      @hours.is_day(second)
        or spans.any(span => span.has(second))
          == (@is_in_granted_night(second)
            and @extensions[..index].any(each => each.names(zone, second)))
    }

    is_granted = @hours.only_night_in(extension.span) is some(night) and @granted.has(night)
    if is_granted and extension.zones.has(zone) { spans.push(extension.span) }
  }

  spans
}

// A period has one kind of time throughout, and goes on for as long as that kind does.
pub spec fn Calendar.is_period(self, zone: Str, period: Period) -> Bool {
  @kind_at(zone, period.span.start - 1) != period.kind
    and @kind_at(zone, period.span.end) != period.kind
    and every second in period.span.start..period.span.end { @kind_at(zone, second) == period.kind }
}

pub spec fn Calendar.kind_at(self, zone: Str, second: Int) -> Kind {
  if @hours.is_day(second) {
    :day
  } else if @is_extended(zone, second) {
    :extension
  } else {
    :night
  }
}

pub spec fn Calendar.is_extended(self, zone: Str, second: Int) -> Bool {
  @is_in_granted_night(second) and @extensions.any(extension => extension.names(zone, second))
}

pub spec fn Calendar.is_in_granted_night(self, second: Int) -> Bool {
  @granted.any(night => @hours.is_in_night_of(night, second))
}

pub spec fn Extension.names(self, zone: Str, second: Int) -> Bool {
  @zones.has(zone) and @span.has(second)
}

// A night for which extensions were declared, with their names.
pub data LateNight { date: Date, names: List<Text>, is_granted: Bool }

pub data YearUsage { year: Int, used: Int, allowed: Size, nights: List<LateNight> }

// Returns each year that has a declared night, and those nights, in order.
pub fn Calendar.usage(self) -> List<YearUsage> {
  claim @is_usage(result)

  nights = @late_nights()
  by_year = nights.group_by(night => night.date.year)
  prove every year, in_year in by_year {
    in_year == nights.filter(night => night.date.year == year)
  }

  prove every _, in_year in by_year { are_in_order(in_year) }
  prove every year, in_year in by_year {
    every night in in_year { night.date.year == year and @is_late_night(night) }
  }

  prove every year, in_year in by_year {
    in_year.count(night => night.is_granted) == allowance.used_in(@granted, year)
  } by {
    granted_are_listed(self, in_year, year)
  }

  years = by_year.map((year, in_year) => YearUsage {
    year,
    used: allowance.used_in(@granted, year),
    allowed: @nights_per_year,
    nights: in_year,
  })

  prove every night in nights { years.any(usage => usage.nights.has(night)) }
  years
}

fn Calendar.late_nights(self) -> List<LateNight> {
  claim every night in result { @is_late_night(night) }
  claim every extension in @extensions {
    result.any(night => @hours.only_night_in(extension.span) == night.date)
  }

  claim are_in_order(result)

  by_night = @extensions.group_by(extension => @hours.only_night_in(extension.span))
  prove every key, group in by_night { key is not none and not group.is_empty() }
  prove every key, group in by_night {
    every extension in group {
      @extensions.has(extension) and @hours.only_night_in(extension.span) == key
    }
  }

  prove every key, group in by_night {
    every extension in @extensions {
      if @hours.only_night_in(extension.span) == key { group.has(extension) }
    }
  }

  nights = by_night.map((night, extensions) => {
    date = night else panic("a calendar's extensions each have one night")
    LateNight { date, names: names_of(extensions), is_granted: @granted.has(date) }
  })

  prove every night in nights { @is_late_night(night) }
  prove every key, _ in by_night { nights.any(night => key == night.date) }
  prove every extension in @extensions {
    nights.any(night => @hours.only_night_in(extension.span) == night.date)
  }

  prove every index, night in nights { by_night.keys()[index] == night.date }
  prove nights.all_distinct(night => night.date)
  proof permutation_distinct(nights.sorted_by(night => night.date), nights, night => night.date)
  nights.sorted_by(night => night.date)
}

fn names_of(extensions: [Extension]) -> List<Text> {
  claim every name in result { extensions.any(extension => extension.name == name) }
  claim every extension in extensions { result.has(extension.name) }

  Set.of(extensions.map(extension => extension.name)).keys()
}

// Each declared night is listed once, under its own year, and nothing else is.
pub spec fn Calendar.is_usage(self, years: [YearUsage]) -> Bool {
  (every usage in years { @is_year_usage(usage) })
    and years.all_distinct(usage => usage.year)
    and every extension in @extensions {
      years.any(
        usage => usage.nights.any(night => @hours.only_night_in(extension.span) == night.date)
      )
    }
}

pub spec fn Calendar.is_year_usage(self, usage: YearUsage) -> Bool {
  usage.allowed == @nights_per_year
    and usage.used == allowance.used_in(@granted, usage.year)
    and usage.used == usage.nights.count(night => night.is_granted)
    and not usage.nights.is_empty()
    and are_in_order(usage.nights)
    and every night in usage.nights { night.date.year == usage.year and @is_late_night(night) }
}

// The night was declared, has the names that it was declared under, and says if it was granted.
pub spec fn Calendar.is_late_night(self, night: LateNight) -> Bool {
  night.is_granted == @granted.has(night.date)
    and not night.names.is_empty()
    and (every name in night.names {
      @extensions.any(
        extension => extension.name == name and @hours.only_night_in(extension.span) == night.date
      )
    })
    and every extension in @extensions {
      if @hours.only_night_in(extension.span) == night.date { night.names.has(extension.name) }
    }
}

pub spec fn are_in_order(nights: [LateNight]) -> Bool {
  every later in 0..nights.size {
    every earlier in 0..later { nights[earlier].date < nights[later].date }
  }
}

// A year's granted dates and its nights that are marked as granted are the same, with no repeats.
proof fn granted_are_listed(calendar: Calendar, nights: [LateNight], year: Int) {
  require are_in_order(nights)
  require every night in nights {
    night.date.year == year and night.is_granted == calendar.granted.has(night.date)
  }

  require every date in calendar.granted {
    date.year != year or nights.any(night => night.date == date)
  }

  claim nights.count(night => night.is_granted) == calendar.granted.count(date => date.year == year)

  sum_by_rows_or_columns(
    nights,
    calendar.granted,
    (night, date) => Int(date == night.date),
    night => Int(night.is_granted),
    date => Int(date.year == year),
  )
}
