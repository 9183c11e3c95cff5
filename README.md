# Festival Night Noise Limits

A library and a small command for street noise measured in festival season. It cuts meter readings
at day, night and extension boundaries, averages each period by sound energy (Leq), judges it against
its zone's limit, and counts the year's late nights.

## The command

    stet build src/noise/main.stet -o tmp/noise
    tmp/noise example/plan.json example/readings.csv

That prints [example/report.txt](example/report.txt), from made-up readings. Here is part of it:

    Lalbaug Market (commercial): 93.4 dB in 240.00 measured minutes, 150.00 of them above the limit
    Period     From              Until             Measured  Level  Limit  Minutes above  Verdict
    day        2026-09-25 06:00  2026-09-25 22:00        3%   96.4   65.0          30.00  too little data
    extension  2026-09-25 22:00  2026-09-26 01:00      100%   93.4   75.0          90.00  OVER
    night      2026-09-26 01:00  2026-09-26 06:00       10%   72.0   55.0          30.00  too little data

    Extensions in 2026: 2 of 2 used
    Night of 2026-09-19  granted             Gauri Visarjan
    Night of 2026-09-25  granted             Anant Chaturdashi
    Night of 2026-11-08  REFUSED, none left  Diwali

It exits with 0 after a report, whatever the verdicts, with 1 for a mistake in the plan or the
readings, with 2 for a wrong command line or an unreadable file, and with 3 if output was lost, or 141
if its reader closed the pipe. Files have to be UTF-8.

**The plan** is JSON, as in [example/plan.json](example/plan.json).

| Field | Meaning | Default |
|-|-|-|
| `zones` | Each zone type's `day`, `night` and `extension` limits, in dB | `extension` is the day limit |
| `sites` | Each site's zone type | |
| `extensions` | Each has a `name`, its `zones`, and its hours `from` and `until` | none |
| `extensions_per_year` | How many late nights a calendar year allows. The earliest are granted | |
| `day_starts`, `night_starts` | The ordinary boundaries | `06:00`, `22:00` |
| `min_coverage_percent` | How much of a period has to be measured for a verdict | 75 |

**The readings** are one or more CSV files, with rows in any order. Each row gives the `level` in dB
at a `site` for some `seconds` from its `start`. An empty level is a gap, whose periods are reported
even if nothing else was measured in them. All times are on the local clock, with no offset:
`2026-09-25 22:00`, `2026-09-25T22:00:30` or `2026-09-25 24:00`.

Every row, the header too, has to be on one line. A file with a line break inside a cell is refused,
as that can't be told from stray quotes that would hide rows. So is a plan with one in a site's name.

One site's rows, gaps included and across all files, may span 3,660 days at most, from the earliest
start to the latest end. More is taken for a mistyped year, and is refused by the command and by the
library's `report()`.

## The library

In your own project, run `stet add THIS_FOLDER festival/noise_limits`, and write
`import festival/noise_limits`. [noise_limits.stet](noise_limits.stet) lists all that you can use.

Make a `Survey` from a `Plan`, give it readings with `add` and gaps with `add_gap`, and ask for its
`report()`, which is plain data. [example/demo.stet](example/demo.stet) does that, and
[src/survey.stet](src/survey.stet) is the place to start reading. `parse_plan`, `parse_readings` and
`format_report` handle the command's formats. An `Entry` from `parse_readings` that has no `reading`
is a gap, so pass its `span` to `add_gap`.

## What's proved, and what's tested

**Proved** for every plan and every list of readings and gaps, from making a `Survey` to the `Report`
that it returns. [src/proved.stet](src/proved.stet) states the main rules in terms of just those.
- A plan is refused just if it names a zone with no limits, or has an extension with no zones or
  without exactly one night. Readings and gaps are refused just for an unknown site, a second
  that's measured twice at one site, or a site's rows that span more than 3,660 days. That last
  refusal has the site's earliest start and latest end, and no such span is ever cut into periods.
- Every site is reported, in the plan's order, from its own readings and gaps and no others.
- Every measured second at a site falls in exactly one period, and the periods' measured time adds up
  to that of the readings.
- A site's periods run from its earliest reading or gap to its latest, with none left out. A gap
  never changes a level, the measured time, the time above the limit or a verdict.
- A date's day runs from `day_starts` to `night_starts`, and its night runs on from there, through
  midnight, until the next day starts.
- A second is in an extension just if it's in a granted night, and one declaration names both that
  second and the site's zone. A period is one whole stretch of day, night or extension time.
- Each declared night is listed once, with its names, under the year in which it began. If it's
  granted it uses one extension, even if it crosses midnight. No year gets more than its allowance,
  and a night is refused only if earlier ones used that up.
- A period's time above the limit is that of its measured seconds alone. Its level, and a site's
  overall level, is the result of averaging just those seconds. With none, there's no level.
- A poorly covered period gets no verdict. Any other is over just if its level is above its own
  zone's limit for that kind of period.
- A survey's calls end, and can't panic outside the average, given enough memory.

**The proofs stop** at the average, and at the files. They show which seconds and levels go into each
average, but not that its floating-point arithmetic is right. They start from a `Plan`, its
`Reading`s and its gaps, and end at a `Report`, so they say nothing of the command's text.

**Only tested:**
- The energy average and its rounding, and that it lies between the quietest and loudest readings.
  It's compared with the definition of Leq, a slow model of whole surveys, and a run of 1.8 million
  readings.
- Reading the plan and the readings. That includes times, levels and the plan's defaults, such as an
  extension's limit being the day limit, and that each row is either read or refused.
- That another project can add the library, and that a row reaches the site that it names.
- That the command passes every row to the survey, the report's text and its totals for a site, and
  the exit codes.
- That the years are listed in order, that a night's names aren't repeated, and which mistake the
  message for a refused plan names.

**Checked at run time:** that an average is a level, overflow in a site's totals and in the report's
text, and the ranges of values that a caller builds, such as a span that has to end after it starts.
