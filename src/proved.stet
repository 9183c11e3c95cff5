// The spec's rules, claimed of a whole use of the library: make a Survey, add readings, and ask for
// its report. These claims name only what a caller gives and gets. The command doesn't use this.
import ./series { Reading, in_order, seconds_in, times_measured }
import ./survey { Plan, Report, SiteReport, Survey }

pub data Submitted { site: Text, reading: Reading }

pub fn report_on(plan: Plan, submitted: [Submitted]) -> Report {
  // Sound input always gets a report, and no other input does.
  claim succeeds == (plan.fits_together() and fit_plan(submitted, plan))

  // No site is dropped, renamed or moved to another zone.
  claim if succeeds { result.sites.map(one => one.name) == plan.sites.keys() }
  claim if succeeds {
    every one in result.sites { plan.sites.get(one.name) == one.zone }
  }

  // Every measured second falls in exactly one period of its own site.
  claim if succeeds {
    every one in result.sites {
      one.findings.counts_each_second_once(readings_at(submitted, one.name))
    }
  }

  // A site's figures come from its own measured seconds, and never from a gap or another site.
  claim if succeeds {
    every one in result.sites {
      readings = in_order(readings_at(submitted, one.name))
      one.findings.has_level_of(readings)
        and every row in one.findings.periods { row.measures(readings) }
    }
  }

  // A poorly covered period gets no verdict, and any other is judged by its own zone's limit.
  claim if succeeds {
    every one in result.sites {
      plan.zones.get(one.zone) is some(limits)
        and every row in one.findings.periods { row.is_judged_by(limits, plan.min_coverage) }
    }
  }

  var survey = Survey(plan)
  for index, one in submitted {
    invariant survey.follows(plan)
    invariant every earlier in submitted[..index] { plan.sites.has(earlier.site) }
    invariant every name, _ in plan.sites {
      survey.readings_at(name) == readings_at(submitted[..index], name)
    }

    survey.add(one.site, one.reading)
  }

  report = survey.report()
  prove every one in report.sites {
    plan.sites.has(one.name) and survey.readings_at(one.name) == readings_at(submitted, one.name)
  }

  prove every one in report.sites {
    one.findings.counts_each_second_once(readings_at(submitted, one.name))
  } by {
    order_is_ignored(one, readings_at(submitted, one.name))
  }

  report
}

pub spec fn readings_at(submitted: [Submitted], name: Str) -> [Reading] {
  submitted.filter(one => one.site == name).map(one => one.reading)
}

// Each reading is for a site in the plan, and no second is measured twice at one site.
pub spec fn fit_plan(submitted: [Submitted], plan: Plan) -> Bool {
  submitted.all(one => plan.sites.has(one.site)) and every name, _ in plan.sites {
    every second: Int { times_measured(readings_at(submitted, name), second) <= 1 }
  }
}

proof fn order_is_ignored(one: SiteReport, readings: [Reading]) {
  require one.findings.counts_each_second_once(in_order(readings))
  claim one.findings.counts_each_second_once(readings)
}
