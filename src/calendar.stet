// The declared festival extensions, and which of them the allowance grants.
import time { Date }
import ./allowance
import ./hours { Hours }
import ./local_time { Span, StatedSpan }
import ./timetable { Timetable }

// Permission for loudspeakers in some zones, for some hours of one night. Those may begin or end
// in the daytime, since notices often say "from 6 am to midnight".
pub data Extension { name: Text, zones: List<Text>, span: StatedSpan }

// An extension has no night hours, or has hours in several nights.
pub data NotOneNight { extension: Text }

pub type Calendar {
  pub readonly hours: Hours,
  pub readonly nights_per_year: Size,
  pub readonly extensions: List<Extension>,
  pub readonly granted: List<Date>,
}
  claim every night in @granted { @granted.count(other => other == night) == 1 }
  claim every year: Int { allowance.used_in(@granted, year) <= @nights_per_year }

pub fn Calendar.new(hours: Hours, nights_per_year: Size, extensions: [Extension]) -> Calendar {
  claim fails == extensions.any(extension => hours.only_night_in(extension.span) is none)
  claim if succeeds {
    result.hours == hours
      and result.nights_per_year == nights_per_year
      and result.extensions == extensions
  }

  // Only a declared night is granted, and one is refused only if earlier ones used up its year.
  claim if succeeds {
    every night in result.granted {
      extensions.any(extension => hours.only_night_in(extension.span) == night)
    }
  }

  claim if succeeds {
    every extension in extensions {
      hours.only_night_in(extension.span) is some(night)
        and (result.granted.has(night)
          or allowance.is_used_up_before(result.granted, night, nights_per_year))
    }
  }

  declared = extensions.map(extension => {
    hours.only_night_in(extension.span) else fail NotOneNight { extension: extension.name }
  })

  Calendar {
    hours,
    nights_per_year,
    extensions,
    granted: allowance.grant(declared, nights_per_year),
  }
}

pub fn Calendar.timetable(self, zone: Str) -> Timetable {
  claim result.hours == @hours

  // A second is extended just if it's in a granted night, and one extension names both it and the
  // zone.
  claim every second: Int {
    (result.kind_at(second) == :extension) == @is_extended(zone, second)
  }

  Timetable { hours: @hours, extended: @granted_spans(zone) }
}

fn Calendar.granted_spans(self, zone: Str) -> List<Span> {
  claim every second: Int {
    @hours.is_day(second) or result.any(span => span.has(second)) == @is_extended(zone, second)
  }

  var spans = List<Span>()
  for index, extension in @extensions {
    invariant every second: Int {
      @hours.is_day(second)
        or spans.any(span => span.has(second))
          == (@is_in_granted_night(second)
            and @extensions[..index].any(each => each.names(zone, second)))
    }

    is_granted = @granted.has(@night_of(extension))
    if is_granted and extension.zones.has(zone) { spans.push(extension.span) }
  }

  spans
}

pub spec fn Calendar.is_extended(self, zone: Str, second: Int) -> Bool {
  @is_in_granted_night(second) and @extensions.any(extension => extension.names(zone, second))
}

pub spec fn Calendar.is_in_granted_night(self, second: Int) -> Bool {
  @granted.any(night => @hours.is_in_night_of(night, second))
}

pub spec fn Extension.names(self, zone: Str, second: Int) -> Bool {
  @zones.has(zone) and @span.has(second)
}

fn Calendar.night_of(self, extension: Extension) -> Date {
  @hours.only_night_in(extension.span) else panic("a calendar's extensions each have one night")
}

// A night for which extensions were declared, with their names.
pub data LateNight { date: Date, names: List<Text>, is_granted: Bool }

pub data YearUsage { year: Int, used: Int, allowed: Size, nights: List<LateNight> }

// Returns each year that has a declared night, and those nights, in order.
pub fn Calendar.usage(self) -> List<YearUsage> {
  claim every usage in result {
    usage.used == allowance.used_in(@granted, usage.year) and usage.allowed == @nights_per_year
  }

  nights = @late_nights()
  nights.group_by(night => night.date.year).map((year, in_year) => YearUsage {
    year,
    used: allowance.used_in(@granted, year),
    allowed: @nights_per_year,
    nights: in_year,
  })
}

fn Calendar.late_nights(self) -> List<LateNight> {
  by_night = @extensions.group_by(extension => @night_of(extension))
  nights = by_night.map((date, extensions) => LateNight {
    date,
    names: Set.of(extensions.map(extension => extension.name)).keys(),
    is_granted: @granted.has(date),
  })

  nights.sorted_by(night => night.date)
}
