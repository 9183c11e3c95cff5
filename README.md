# Festival Night Noise Limits

This program is for volunteers who measure street noise in festival season, when the hours for
loudspeakers change from night to night. You give it your meter readings and the rules that were in
force. It tells you, for each site, which days and nights were over their limit and for how long, and
how many of the year's late nights have been used. It can also list the noisy episodes, for a complaint.
It comes as a command, and as a library for Stet programs.

## A first example

Build the command from the top of this folder:

    stet build src/noise/main.stet -o tmp/noise

It needs two files. The **readings** say what was measured. In these made-up ones, the first row says
that a meter at Lalbaug Market read 96.4 dB for the 7,200 seconds from 21:30. The row with no level is a
**gap**, in which nothing was measured.

    $ cat example/readings.csv
    site,start,seconds,level
    Lalbaug Market,2026-09-25 21:30,7200,96.4
    Lalbaug Market,2026-09-25 23:30,7200,72.0
    Shivaji Park,2026-09-25 22:00,1200,57.5
    Shivaji Park,2026-09-25 22:20,600,
    Shivaji Park,2026-09-25 22:30,7200,52.0
    Shivaji Park,2026-09-26 00:30,19800,41.3
    Shivaji Park,2026-11-08 22:00,7200,53.0
    Shivaji Park,2026-11-09 00:00,18000,42.0
    KEM Hospital,2026-09-25 22:00,7200,48.0
    KEM Hospital,2026-09-26 00:00,21600,38.5

The **plan** gives each zone's limits in dB and each site's zone. It also lists the **extensions**, which
are the night hours in which a festival is allowed a higher limit.

    $ cat example/plan.json
    {
      "extensions_per_year": 2,
      "zones": {
        "commercial": { "day": 65, "night": 55, "extension": 75 },
        "residential": { "day": 55, "night": 45 },
        "silence": { "day": 50, "night": 40 }
      },
      "sites": {
        "Lalbaug Market": "commercial",
        "Shivaji Park": "residential",
        "KEM Hospital": "silence"
      },
      "extensions": [
        { "name": "Gauri Visarjan", "zones": ["commercial", "residential"],
          "from": "2026-09-19 22:00", "until": "2026-09-19 24:00" },
        { "name": "Anant Chaturdashi", "zones": ["residential"],
          "from": "2026-09-25 22:00", "until": "2026-09-25 24:00" },
        { "name": "Anant Chaturdashi", "zones": ["commercial"],
          "from": "2026-09-25 22:00", "until": "2026-09-26 01:00" },
        { "name": "Diwali", "zones": ["commercial", "residential"],
          "from": "2026-11-08 22:00", "until": "2026-11-08 24:00" }
      ]
    }

Give the command the plan and then the readings, and it prints the report:

    $ tmp/noise example/plan.json example/readings.csv
    Lalbaug Market (commercial): 93.4 dB in 240.00 measured minutes, 150.00 of them above the limit
    Period     From              Until             Measured  Level  Limit  Minutes above  Verdict
    day        2026-09-25 06:00  2026-09-25 22:00        3%   96.4   65.0          30.00  too little data
    extension  2026-09-25 22:00  2026-09-26 01:00      100%   93.4   75.0          90.00  OVER
    night      2026-09-26 01:00  2026-09-26 06:00       10%   72.0   55.0          30.00  too little data

    Shivaji Park (residential): 48.5 dB in 890.00 measured minutes, 170.00 of them above the limit
    Period      From              Until             Measured  Level  Limit  Minutes above  Verdict
    extension   2026-09-25 22:00  2026-09-26 00:00       91%   53.7   55.0          20.00  within
    night       2026-09-26 00:00  2026-09-26 06:00      100%   44.1   45.0          30.00  within
    87 periods  2026-09-26 06:00  2026-11-08 22:00        0%      -      -              -  too little data
    night       2026-11-08 22:00  2026-11-09 06:00       87%   48.3   45.0         120.00  OVER

    KEM Hospital (silence): 43.2 dB in 480.00 measured minutes, 120.00 of them above the limit
    Period  From              Until             Measured  Level  Limit  Minutes above  Verdict
    night   2026-09-25 22:00  2026-09-26 06:00      100%   43.2   40.0         120.00  OVER

    Extensions in 2026: 2 of 2 used
    Night of 2026-09-19  granted             Gauri Visarjan
    Night of 2026-09-25  granted             Anant Chaturdashi
    Night of 2026-11-08  REFUSED, none left  Diwali

Each row of a site's table is a **period**, which is one stretch of day, night or extension time. A run
of periods that nobody measured shares one row.

- **Measured** is the share of the period that the readings cover. A gap never counts as silence.
- **Level** is the average of what was measured. It's taken by sound energy (Leq), since decibels can't
  be averaged directly.
- **Minutes above** is how long the readings were above the limit. It goes by each reading, so a period
  that's within its limit can have some.
- **Verdict** is OVER if the level is above the limit, and otherwise "within". A period with too little
  data gets no verdict, though it still shows what was measured.

This plan allows two late nights a year, so Diwali's extension is refused, and Shivaji Park is held to
its night limit on 8 November.

## Writing your own files

**The plan** is a JSON file with these fields.

| Field | Meaning | Default |
|-|-|-|
| `zones` | Each zone type's `day`, `night` and `extension` limits, in dB | `extension` is the day limit |
| `sites` | Each site's zone type | |
| `extensions` | Each has a `name`, its `zones`, and its hours `from` and `until` | none |
| `extensions_per_year` | How many late nights a calendar year allows. The earliest are granted | |
| `day_starts`, `night_starts` | The ordinary boundaries | `06:00`, `22:00` |
| `min_coverage_percent` | How much of a period has to be measured for a verdict | 75 |

**The readings** are one or more CSV files, with rows in any order. Each row gives the `level` in dB
at a `site` for some `seconds` from its `start`. An empty level is a gap, whose periods are reported
even if nothing else was measured in them. All times are on the local clock, with no offset:
`2026-09-25 22:00`, `2026-09-25T22:00:30` or `2026-09-25 24:00`.

## Episodes

A complaint has to say from when until when, and how loud. `--episodes` prints that in place of the
report, from the same files, and with the same refusals and exit codes. In these readings, drums play
over midnight, and again at 02:00 with a pause:

    $ cat example/drums.csv
    site,start,seconds,level
    Shivaji Park,2026-09-25 23:59:30,90,70
    Shivaji Park,2026-09-26 02:00,30,60
    Shivaji Park,2026-09-26 02:00:30,10,44
    Shivaji Park,2026-09-26 02:00:40,25,62

    $ tmp/noise --episodes --shortest 45 example/plan.json example/drums.csv
    Lalbaug Market (commercial): no readings

    Shivaji Park (residential): 68.0 dB in 2.58 measured minutes, 2.42 of them above the limit
    Period  From              Until                Level  Loudest  Loudest at           Limit  Minutes above  Period's verdict
    night   2026-09-26 00:00  2026-09-26 00:01      70.0     70.0  2026-09-26 00:00      45.0           1.00  too little data
    night   2026-09-26 02:00  2026-09-26 02:01:05   60.3     62.0  2026-09-26 02:00:40   45.0           0.92  too little data
    Short episodes not listed: 1, with 0.50 minutes above

    KEM Hospital (silence): no readings

[example/episodes.txt](example/episodes.txt) is what `--episodes` alone prints for example/readings.csv.

- A second is **loud** if its reading is above its period's limit. An episode starts and ends with a
  loud second, and Until is the end of the last one.
- It carries on through a **dip**, which is up to 10 measured seconds in a row that aren't loud.
  `--dip SECONDS` sets another length, and 0 allows none.
- A second that no reading covers always ends it, and so does the end of a period. A gap row over a
  reading ends nothing.
- Level is the energy average of all its seconds, dips included, and Minutes above count just the loud
  ones. Loudest is its highest reading, and Loudest at is its first second with that level.
- It has no verdict of its own, and shows its period's. Poorly covered periods have episodes too.
- One with fewer than 60 loud seconds is **short**, and is counted but not listed.
  `--shortest SECONDS` sets another number.

`--csv` prints every episode, short ones included, for a spreadsheet:

    $ tmp/noise --episodes --csv example/plan.json example/drums.csv
    site,zone,period,from,until,level,loudest,loudest_at,limit,seconds_above,period_verdict
    Shivaji Park,residential,extension,2026-09-25 23:59:30,2026-09-26 00:00:00,70.0,70.0,2026-09-25 23:59:30,55.0,30,too little data
    Shivaji Park,residential,night,2026-09-26 00:00:00,2026-09-26 00:01:00,70.0,70.0,2026-09-26 00:00:00,45.0,60,too little data
    Shivaji Park,residential,night,2026-09-26 02:00:00,2026-09-26 02:01:05,60.3,62.0,2026-09-26 02:00:40,45.0,55,too little data

`--dip` and `--shortest` take whole numbers from 0 to 86400. They and `--csv` need `--episodes`, and
`--shortest` can't be used with `--csv`.

## Handovers

Two readings that cover the same second at one site are refused, unless you give `--handover`. It's
for volunteers who work in shifts, and applies to the report and to both forms of the episodes. In these
readings, the second meter starts at 02:00, five minutes before the first one stops:

    $ cat example/shifts.csv
    site,start,seconds,level
    KEM Hospital,2026-09-25 22:00,14700,38
    KEM Hospital,2026-09-26 02:00,14400,44

    $ tmp/noise --handover --episodes example/plan.json example/shifts.csv
    Lalbaug Market (commercial): no readings

    Shivaji Park (residential): no readings

    KEM Hospital (silence): 42.0 dB in 480.00 measured minutes, 240.00 of them above the limit
    Period  From              Until             Level  Loudest  Loudest at        Limit  Minutes above  Period's verdict
    night   2026-09-26 02:00  2026-09-26 06:00   44.0     44.0  2026-09-26 02:00   40.0         240.00  OVER
    noise: seconds measured more than once at "KEM Hospital": 300, the longest stretch from 2026-09-26 02:00 until 2026-09-26 02:05

- The reading that starts later takes over, from its first second, whichever file or line it's on.
- Of readings that start in the same second, the quietest takes over. Identical ones count as one.
- If a reading outlasts the one that took over from it, it counts again from where that one ends. So
  a short check in the middle of an all-night reading doesn't lose the rest of the night. The rest of
  a louder, longer reading with the same start counts too.
- A gap row takes over from nothing.
- Levels, coverage, minutes above, verdicts and episodes all go by the readings as they are after that.

An overlap may also be a mistyped date or site. So after its output, a run that succeeds writes a line
like the last one above to standard error, for each site that has an overlap, in the plan's order. A
second is in that number once, however many readings cover it. The stretch is the longest unbroken run
of those seconds, across periods and readings, or the earliest of equal ones. Look there first for a
mistyped row. The exit code is still 0. If your file has been through a spreadsheet, also read
[Starts that have lost their seconds](#starts-that-have-lost-their-seconds).

## The library

In your own project, run `stet add THIS_FOLDER festival/noise_limits`, and write
`import festival/noise_limits`. [noise_limits.stet](noise_limits.stet) lists all that you can use.

Make a `Survey` from a `Plan`, give it readings with `add` and gaps with `add_gap`, and ask for its
`report()`, which is plain data. [example/demo.stet](example/demo.stet) does that, and
[src/survey.stet](src/survey.stet) is the place to start reading. `parse_plan`, `parse_readings` and
`format_report` handle the command's formats. An `Entry` from `parse_readings` that has no `reading`
is a gap, so pass its `span` to `add_gap`.

`survey.episodes(dip: 10)` returns each site's episodes as plain data, short ones included, beside the
site's part of the report. `format_episodes(sites, shortest: 60)` and `format_episodes_csv(sites)`
write them as the command does. Those numbers are the defaults.

`Survey(plan, handover: true)` makes a survey whose report and episodes are as with `--handover`.
`survey.overlaps()` maps each site, in the plan's order, to its seconds that were measured more than
once, which may be 0. `survey.overlap_details()` has those `seconds` and the `longest_stretch` of them,
which is none if there aren't any.

## What's proved, and what's tested

The compiler **proves** the rules below for every plan and every list of readings and gaps, from making a
`Survey` to the `Report` or the episodes that it returns. Reading the files, the arithmetic of the
average and printing the results are only tested. [src/proved.stet](src/proved.stet) states the main
rules. `stet prove --thorough` checks the proofs, and `stet test --thorough --scripts` runs the tests.

*Refusals*
- A plan is refused exactly when it names a zone with no limits, or has an extension that names no
  zones, doesn't have hours in exactly one night, or ends later than that night.
- Readings and gaps are refused just for an unknown site, a second that's measured twice at one site
  without handovers, or a site's rows that span more than 3,660 days. That last refusal gives the
  site's earliest start and latest end, and comes before any work on its periods.
- A survey's calls always finish. Given enough memory, they can't crash outside the average.

*Which readings count.* The later rules on levels, times and episodes go by these readings.
- With handovers, each second that any reading covers counts once, and no other second counts. It has
  the level of the newest reading that covers it, or of the quietest if several started together.
- The order of the rows never changes which readings count. Nor do handovers, if no readings overlap.
- A site's overlap is the number of seconds that two or more of its own readings cover.
- A site with an overlap has a longest stretch, and two or more of its own readings cover every second
  of it. The site has no longer one, and no earlier one that's as long.

*Periods and extensions*
- Every site is reported, in the plan's order, from its own readings and gaps and no others.
- Every measured second at a site falls in exactly one period, and the periods' measured time adds up
  to that of the readings.
- A site's periods run from its earliest reading or gap to its latest, with none left out. Each is one
  whole stretch of day, night or extension time.
- A date's day runs from `day_starts` to `night_starts`, and its night runs on from there, through
  midnight, until the next day starts.
- A second is in an extension exactly when it's in a granted night, and one of the plan's extensions
  names both that time and the site's zone.
- Each declared night is listed once, with its names, under the year in which it began. If it's
  granted it uses one extension, even if it crosses midnight. No year gets more than its allowance,
  and a night is refused only if earlier ones used that up.

*Levels and verdicts*
- A period's level and its time above the limit come from its measured seconds alone, and so does a
  site's overall level. If nothing was measured, there's no level.
- A gap never changes a level, the measured time, the time above the limit or a verdict.
- A poorly covered period gets no verdict. Any other is over exactly when its level is above its own
  zone's limit for that kind of period.

*Episodes.* These rules count the short ones too, which `--episodes` lists only with `--csv` or
`--shortest 0`.
- Any input that gets a report gets its episodes, and no other input does. They come earliest first,
  each with the limit and verdict of its period in the report.
- Every loud second is in exactly one episode, and a period's episodes add up to its time above the
  limit. No episode has a second that nobody measured, or one from another period.
- An episode starts and ends with a loud second, and has no dip that's longer than the chosen one.
  Between two episodes of a period there's always a longer dip or an unmeasured second.
- An episode's level, its time above, its loudest level and the first second with that level all come
  from its own seconds alone.

**The proofs stop** at the average, and at the files. They show which seconds and levels go into each
average, but not that its floating-point arithmetic is right. They start from a `Plan`, its
`Reading`s and its gaps, and end at a `Report` or the episodes, so they say nothing of the command's
text.

The rest is **only tested**.
- The energy average and its rounding are compared with the definition of Leq, with a slow model of
  whole surveys, and with a run of 1.8 million readings. Tests also check that the average lies between
  the quietest and loudest readings.
- Reading the plan and the readings is tested. That includes times, levels and the plan's defaults, such
  as an extension's limit being the day limit, and that each row is either read or refused, unless it's
  blank.
- Tests show that another project can add the library, that a row reaches the site that it names, and
  that the command passes every row to the survey.
- The report's text and its totals for a site, the episodes' text and CSV, and which episodes are short
  are all tested. So are the exit codes, and the options and their defaults.
- Tests show that the whole report and the episodes come out the same in any order of rows and files,
  and with or without `--handover` where nothing overlaps. The proofs show only that the same readings
  count.
- The `--handover` option itself is tested, with its refusal of three readings with one start and its
  lines on standard error.
- Tests show that the years are listed in order, and that a night's names aren't repeated. They also
  check which mistake a refusal names, and that a refusal of episodes names the same one as the report's.

A few things are **checked at run time**. The program checks that an average is a level, that nothing
overflows in a site's totals or in the printed text, and that the values that a caller builds are in
range. For instance, a span has to end after it starts.

## Exit codes

| Code | When |
|-|-|
| 0 | The report or the episodes were printed, whatever the verdicts. |
| 1 | The plan or the readings have a mistake. |
| 2 | The command line is wrong, or a file can't be read. Files have to be UTF-8. |
| 3 | Some standard output was lost. A line that's lost on standard error doesn't change the code. |
| 141 | The program that was reading the output closed the pipe. |

## Edge cases and limits

### An extension's hours

An extension may start in the daytime, though those hours keep the day limit. It has to end by the time
that the next day starts, even if it wouldn't be granted. So midnight typed as `12:00` is refused, by
the command and by the library.

### Rows and cells

To withdraw a bad reading, empty its level. Adding a gap row over it withdraws nothing, as the reading
still counts. A file that was cut short in its last level, so that `70` became `7` or a gap, can't be
told from a whole one.

Spaces and tabs around a cell are ignored, whether or not it's quoted. A row whose cells are all blank
is skipped, however many it has, before the header too, and still counts in line numbers. Any other row
has to have as many cells as the header.

Every row, the header too, has to be on one line. A file with a line break inside a cell is refused,
as that can't be told from stray quotes that would hide rows. So is a plan with one in a site's name.

One site's rows, gaps included and across all files, may span 3,660 days at most, from the earliest
start to the latest end. More is taken for a mistyped year, and is refused by the command and by the
library's `report()`.

### Starts that have lost their seconds

With `--handover`, one file may have at most two readings that start in the same second at one site,
whatever their lengths and levels. More suggest that a spreadsheet saved 23:00:17 as 23:00, which would
leave only each minute's quietest row. So that file is refused, at the first line that makes a third.
Gap rows don't count, and each file is counted by itself, so three meters that start together need more
than one file. The library has no such limit.

This check doesn't catch 30-second rows that have lost their seconds, because only two of those start in
each minute. `--handover` accepts them, and the quieter of each pair counts, so loud seconds can be lost
and only half of each minute is measured. The sign to look for is the line on standard error, with a
longest stretch of 30 seconds.
