# Festival Night Noise Limits

A library and a small command for street noise measured in festival season. It cuts meter readings
at day, night and extension boundaries, averages each period by sound energy (Leq), judges it against
its zone's limit, and counts the year's late nights.

## The command

    stet build -o tmp/noise
    tmp/noise example/plan.json example/readings.csv

That prints [example/report.txt](example/report.txt), from made-up readings. Here is part of it:

    Lalbaug Market (commercial): 93.4 dB in 240.00 measured minutes, 150.00 of them above the limit
    Period     From              Until             Measured  Level  Limit  Minutes above  Verdict
    day        2026-09-25 06:00  2026-09-25 22:00        3%   96.4   65.0          30.00  too little data
    extension  2026-09-25 22:00  2026-09-26 01:00      100%   93.4   75.0          90.00  OVER
    night      2026-09-26 01:00  2026-09-26 06:00       10%   72.0   55.0          30.00  too little data

    Extensions in 2026: 2 of 2 used
    Night of 2026-09-19  granted             Gauri Visarjan
    Night of 2026-09-25  granted             Anant Chaturdashi
    Night of 2026-11-08  REFUSED, none left  Diwali

It exits with 0 after a report, whatever the verdicts, with 1 for a mistake in the plan or the
readings, with 2 for a wrong command line or an unreadable file, and with 3 if output was lost.

**The plan** is JSON, as in [example/plan.json](example/plan.json).

| Field | Meaning | Default |
|-|-|-|
| `zones` | Each zone type's `day`, `night` and `extension` limits, in dB | `extension` is the day limit |
| `sites` | Each site's zone type | |
| `extensions` | Each has a `name`, its `zones`, and its hours `from` and `until` | none |
| `extensions_per_year` | How many late nights a calendar year allows. The earliest are granted | |
| `day_starts`, `night_starts` | The ordinary boundaries | `06:00`, `22:00` |
| `min_coverage_percent` | How much of a period has to be measured for a verdict | 75 |

**The readings** are one or more CSV files, with rows in any order. Each row gives the `level` in dB
at a `site` for some `seconds` from its `start`. An empty level is a gap. All times are on the local
clock, with no offset: `2026-09-25 22:00`, `2026-09-25T22:00:30` or `2026-09-25 24:00`.

## The library

Make a `Survey` from a `Plan`, `add` the readings, and ask for its `report()`, which is plain data.
[example/demo.stet](example/demo.stet) does that, and [src/survey.stet](src/survey.stet) is the place
to start reading. `plan_file`, `readings_file` and `report_text` handle the command's formats.

## What's proved, and what's tested

Proved for every input, of the calls that return:
- Every measured second at a site falls in exactly one period, and the periods' measured time adds up
  to that of the readings.
- A second is in an extension just if it's in a granted night, and one declaration names both that
  second and the zone. A period never mixes day, night and extension time.
- A night is granted at most once, and no year gets more than its allowance. A declared night is
  refused only if earlier ones used up its year.
- A period's level and its time above the limit come from its measured seconds alone. With none, it
  has no level and no verdict.
- A poorly covered period gets no verdict. Any other is over just if its level is above its limit.

Only tested, by examples, a slow model of whole surveys and a run of 1.8 million readings:
- The arithmetic of the energy average, and that it lies between the quietest and loudest readings.
- The definitions that the proofs share with the code: which hours are daytime, which date a night
  has after midnight, and which of a zone's limits goes with each kind of period.
- That a survey hands each site its own readings, zone and settings, and that it refuses only
  readings that overlap and plans that have a mistake.
- A site's overall level, the list of late nights, reading the files and writing the report.

Overflow and the ranges of values that a caller builds are checked at run time.
