# Notes

## Open questions about the spec
None.

## Rules that must always hold
1. Every second that I measured is counted in exactly one period.
2. An extension changes the limit only in the zones and hours that it names.
3. A late night uses just one extension, even if it crosses midnight.
4. No year gets more late nights than its allowance.
5. A level is the average of the sound energy that was measured. A gap never counts as silence.
6. A poorly covered period gets no verdict.
7. Any other period is judged against its own zone's limit for those hours.
8. Every row of my file is either read or refused. None is dropped silently, except a blank one.
9. Every period in which I reported a reading or a gap is in the report.
10. A gap row never changes a level, the measured time, the minutes above, a verdict or an episode.
11. Every loud second is in exactly one episode. So a period's episodes, short ones included, add up to
    its time above the limit in the report.
12. An episode never includes a second that nobody measured, or one from another period.
13. Where no readings overlap, `--handover` changes nothing.
14. The order of the rows and of the files never changes a report or an episode.
15. No extension that's accepted ends later than its night.
16. Every second of the stretch that I'm shown was measured more than once, and the site has no longer one.

## Other rules that a user would notice
These are the rules that neither SPEC.md nor README.md gives.

### Times and levels
- Times are whole seconds in the years 1 to 9998, on a clock that has no summer time. A row's end is not
  one of its seconds, and a boundary's own second belongs to the period that starts there.
- A reading is taken to be steady, so both parts of one that's cut have its level.
- Readings are rounded to 0.1 dB before they're averaged, and so is the average before it's judged.
  Equal times at 45.05 and 44.96 give 45.1.
- A level that rounds to 0 or less, or to above 200, is refused, as it's a meter's code for no reading.

### The files
- Names of sites and zones must match the plan's exactly, even in a row that's a gap. A plan file is
  refused if a site's name begins or ends with a space, as no row could name that site.
- A cell is blank if it has only white space, of any kind, whether or not it's quoted.
- A CR by itself counts as a line break, in a site's name or in a cell, even in a blank row. A quote
  that's never closed is refused as a line break is.
- A gap row may overlap other gaps. It's never among the seconds measured more than once, which are
  counted from the readings as they were given, identical ones included.

### The report and the episodes
- The whole plan has one allowance. A granted night uses one extension, however many zones or
  declarations it has, and whether or not anyone measured it.
- A zone's extensions that overlap or touch make one period. The parts of a night on either side of an
  extension are two periods, each averaged and judged by itself.
- A site with only gap rows has its "no readings" line and then its table. One with no rows has just
  the line.
- Its dips can bring an episode's level down to the limit or below. It's still an episode.
- Each episode is short or not by itself, even if the end of a period cut it from another. The short
  ones' seconds are added up before they're rounded to minutes.
- The episodes' CSV has names exactly as the plan spells them, even one that a spreadsheet would take for
  a formula. A zone's name with a line break is quoted too.

### Which mistake is named
Any mistake stops the run, and no report is printed. Mistakes are looked for in this order:
1. The options, before any file is read. If one is repeated, each value is checked and the last counts.
2. The plan. An extension that doesn't have hours in exactly one night is named before any that runs on
   after its night.
3. Each readings file in turn. A quote that's never closed comes before any other mistake in the file,
   though a CR in a cell may not. Three readings with one start come after every other.
4. A site's rows that span too many days. The message has no file or line.
5. A second that's measured twice, without `--handover`, even by identical readings.
