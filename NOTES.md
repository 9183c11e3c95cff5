# Notes

## Open questions about the spec
None.

## Rules that must always hold
1. Every second that I measured is counted in exactly one period.
2. An extension changes the limit only in the zones and hours that it names.
3. A late night uses just one extension, even if it crosses midnight.
4. No year gets more late nights than its allowance.
5. A level is the average of the sound energy that was measured. A gap never counts as silence.
6. A poorly covered period gets no verdict.
7. Any other period is judged against its own zone's limit for those hours.
8. Every row of my file is either read or refused. None is dropped silently, except a blank one.
9. Every period in which I reported a reading or a gap is in the report.
10. A gap row never changes a level, the measured time, the minutes above, a verdict or an episode.
11. Every loud second is in exactly one episode. So a period's episodes, short ones included, add up to
    its time above the limit in the report.
12. An episode never includes a second that nobody measured, or one from another period.
13. Where no readings overlap, `--handover` changes nothing.
14. The order of the rows and of the files never changes a report or an episode.
15. No extension that's accepted ends later than its night.
16. Every second of the stretch that I'm shown was measured more than once, and the site has no longer one.

## Other rules that a user would notice
- A boundary's own second belongs to the period that starts there.
- A reading is taken to be steady, so both parts of one that's cut have its level.
- Readings are rounded to 0.1 dB before they're averaged, and so is the average before it's judged.
  Equal times at 45.05 and 44.96 give 45.1. A level equal to the limit is within it.
- The verdict goes by the average. Minutes above go by each reading, so a period that's within can have some.
- Too little data is less than 75% of the period, unless the plan sets another share.
- A poorly covered period still shows the level and the minutes above of what was measured.
- A level that rounds to 0 or less, or to above 200, is refused, as it's a meter's code for no reading.
- Without `--handover`, two readings that cover the same second at one site are refused, even if
  they're identical.
- With it, a second has the level of the reading that started last, of those that cover it, and of the
  quietest if several started together. A reading that counts again is still as old as its own start.
- Three readings with one start are looked for once a file has no other mistake in its rows.
- The seconds measured more than once are counted from the readings as they were given, identical ones
  included, and never from a gap row. They're told after the output, and not if any of that was lost.
- A gap row may overlap readings and other gaps. The reading counts, as another meter may have taken it.
- A site's rows that span too many days are refused once all the files are read, and before any overlap
  is. The message has the earliest start and the latest end, and no file or line.
- Any mistake in the input stops the run, and no report is printed.
- A night has the date, and so the year, of the evening on which it began.
- An extension has the zone's day limit, unless the plan gives that zone an extension limit of its own.
- Daytime hours that an extension names keep the day limit.
- The whole plan has one allowance. A night uses one extension, however many zones or declarations it has.
- If more late nights are declared than a year allows, the earliest are granted. The rest are listed as
  refused, and their hours are judged against the night limit.
- An extension is used when it's granted, whether or not anyone measured that night.
- An extension must have hours in exactly one night. One that doesn't is named before any that runs on
  after its night.
- A zone's extensions that overlap or touch make one period.
- The parts of a night on either side of an extension are two periods, each averaged and judged by itself.
- A site's periods run from its earliest row to its latest, gap rows included. A row's end is not one of
  its seconds. A run of unmeasured periods is printed as one row.
- A site with only gap rows has its "no readings" line and then its table. One with no rows has just the line.
- Names of sites and zones must match the plan's exactly, even in a row that's a gap. Spaces around a
  CSV cell are ignored, so a plan file is refused if a site's name begins or ends with one.
- A CR by itself counts as a line break, in a cell or in a site's name. A quote that's never closed is
  refused as a line break is, before any other mistake in the file. A CR in a cell is refused even in a
  blank row, but an earlier mistake may be named first.
- A cell is blank if it has only white space, of any kind, whether or not it's quoted.
- Times are whole seconds in the years 1 to 9998, on a clock that has no summer time.
- A dip may be made of several readings. Quiet seconds before an episode's first loud one, or after its
  last, aren't part of it, however few they are.
- Its dips can bring an episode's level down to the limit or below. It's still an episode.
- Noise that runs over the end of a period is two episodes, and each is short or not by itself.
- The short episodes' seconds are added up before they're rounded to minutes.
- A mistake in the options is reported before any file is read. If an option is repeated, each value
  is checked and the last one counts.
- The episodes' CSV has names exactly as the plan spells them, even one that a spreadsheet would take for
  a formula. A zone's name with a line break is quoted too.
