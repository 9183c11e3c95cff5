# Reviews

## 2027-01-08, at 3bbd818
I found no wrong figure, lost row, panic or slow run.

**What I tried**
- 1,500 random surveys with `--handover`, against a model written apart from the project. They had
  ties, gaps, overlapping and refused extensions, other day and night hours, and New Year. Every measured
  period, all 6,518 episodes and every overlap number agreed.
- About 100 odd files and plans: BOMs, CRs, stray quotes, repeated columns and keys, odd numbers, times
  and names, one file inside another, and the edges of the levels, the coverage and the 3,660 days.
- Wrong and repeated options, pipes, links, a file given twice, and a full or closed output.
- Two million rows (alternating, nested, all starting together, over ten years, or at 20,000 sites),
  5,000 files, and 3,600 extensions. The slowest run took 2.4 s, and the largest 808 MB.
- The library from another project, with 200,000 identical readings, a huge dip, and adding after a report.

All the rows below are for example/plan.json, under the header `site,start,seconds,level`.

**Two small mismatches with NOTES.md.** Each is a refusal that names a faulty line, so neither misleads.
1. `"KEM Hospital", "2026-09-25 23:00", 60, 70` should be read, as "spaces around a CSV cell are ignored".
   It exits with 1: `an unquoted cell contains a quote`. Without the quotes, it's read.
2. With the level `x` on line 2, and the level `7`, CR, `0` on line 3, the message should name line 3, as
   a CR in a cell comes "before any other mistake in the file". It names line 2.

**For the owner to decide.** These follow the written rules, but could hurt a user.
1. *An older reading counts again after a handover*, though the ticket says that it's cut off. This is the
   open question in NOTES.md, and here is its other side. With `--handover`, and 144000 typed for 14400:

       KEM Hospital,2026-09-25 22:00,144000,70
       KEM Hospital,2026-09-26 02:00,14400,38

   The next day and night, which nobody measured, are 100% measured and OVER. Cutting off would leave
   them out. Standard error has 14400, which counts only the overlap.
2. *A mistyped date or site can replace a loud night.* With `--handover`, two readings of 28800 seconds
   from 2026-09-25 22:00, at 70 and 38, give 38.0 and "within". The only sign is the number on standard
   error, which doesn't say when, and isn't in a saved report.
3. *A file that's cut short in its last level is accepted.* `KEM Hospital,2026-09-25 22:00,28800,70`,
   cut after the `7`, gives 7.0 and "within", with no warning. Cut after the comma, a row is a gap.
4. *A gap row can't withdraw a reading.* A night at 38, with a gap row over its last seven hours because
   the meter failed, is still 100% measured and "within", with no warning.
5. *A mistyped year in an extension moves the allowance.* With Gauri Visarjan in 2025, Diwali is granted
   and not refused. The only sign is a section for 2025 in the report.
6. *The episodes' CSV writes a site named `=1+1` as it is*, and a spreadsheet would run it as a formula.
   That matters only if the plan comes from someone you don't trust.

## 2027-01-08, at fb493dc
I found no bug. The program is the same as in the review above, so I looked where that one didn't.

**What I tried**
- 700 random surveys, most without `--handover`, against a second-by-second model of every printed line:
  site totals, runs of unmeasured periods, the years' late nights, short episodes and the CSV. They had
  days and nights of one second, boundaries at 00:00 and 24:00, a leap day, and the years 1, 1969 and 9998.
  All agreed. So did the rounding of every hundredth of a decibel from 0.15 to 200.04.
- 12,000 randomly damaged CSV files. Each was refused, or read as Python's reader reads it, with no row lost.
- Files as other tools save them (all quoted, an index column, `NA`, UTF-16, CR endings), and names in
  Marathi, with joiners, quotes or control characters, in every kind of output.
- Odd file names, 2,000 files with 64 descriptors, a stalled writer or reader, a limit on the output's
  size, and the program's output as its own input.
- Larger inputs. A 2.2 GB file of 35 million rows took 16 s and 6.4 GB, and listing 1.3 million episodes
  took 4 s. Ten years with 600 extensions took 3 s at 1,000 sites, and 37 s and 3.6 GB at 10,000.
- The library from another project: a copied survey, a refused `add`, a report after each of 14,400
  readings, and one steady sound given whole or in 5,000 overlapping pieces, at each of the 2,000 levels.

**For the owner to decide.** These follow the written rules too, and are for example/plan.json.
1. *Midnight written as 12:00 extends the whole night.* `Shivaji Park,2026-09-25 22:00,28800,52` is OVER
   from midnight, with 360 minutes above. If that night's residential extension runs until
   `2026-09-26 12:00`, it's "within", with none, and there's no warning. An extension may run on through
   the next day, and the list of late nights doesn't show its hours. The only sign is the period's 06:00.
2. *With `--handover`, starts that have lost their seconds hide the noise.* A spreadsheet can save
   23:00:17 as 23:00. An hour of one-second rows at 80, with one a minute at 38, is one episode at 79.9.
   Without the seconds, each minute's quietest row takes over. That gives 38.0 dB in 1.00 measured
   minutes and no episode, and the number on standard error is just 60. Without the option, it's refused.
3. *If standard error can't be written, the warning of an overlap is lost, and the exit code is 0*, as
   with `--handover` and `2>/dev/full`. README.md's "3 if output was lost" holds only for standard output.
4. *Some blank rows stop the run.* An empty line is skipped, and so is `,,,` after a header of four
   columns. But a line with just a space, or `,,`, exits with 1: `a row has a different number of cells
   than the header`. The message names the line, and nothing is lost.
