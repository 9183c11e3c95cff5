# Reviews

## 2027-01-08, at 3bbd818
I found no wrong figure, lost row, panic or slow run.

**What I tried**
- 1,500 random surveys with `--handover`, against a model written apart from the project. They had
  ties, gaps, overlapping and refused extensions, other day and night hours, and New Year. Every measured
  period, all 6,518 episodes and every overlap number agreed.
- About 100 odd files and plans: BOMs, CRs, stray quotes, repeated columns and keys, odd numbers, times
  and names, one file inside another, and the edges of the levels, the coverage and the 3,660 days.
- Wrong and repeated options, pipes, links, a file given twice, and a full or closed output.
- Two million rows (alternating, nested, all starting together, over ten years, or at 20,000 sites),
  5,000 files, and 3,600 extensions. The slowest run took 2.4 s, and the largest 808 MB.
- The library from another project, with 200,000 identical readings, a huge dip, and adding after a report.

All the rows below are for example/plan.json, under the header `site,start,seconds,level`.

**Two small mismatches with NOTES.md.** Each is a refusal that names a faulty line, so neither misleads.
1. `"KEM Hospital", "2026-09-25 23:00", 60, 70` should be read, as "spaces around a CSV cell are ignored".
   It exits with 1: `an unquoted cell contains a quote`. Without the quotes, it's read.
2. With the level `x` on line 2, and the level `7`, CR, `0` on line 3, the message should name line 3, as
   a CR in a cell comes "before any other mistake in the file". It names line 2.

**For the owner to decide.** These follow the written rules, but could hurt a user.
1. *An older reading counts again after a handover*, though the ticket says that it's cut off. This is the
   open question in NOTES.md, and here is its other side. With `--handover`, and 144000 typed for 14400:

       KEM Hospital,2026-09-25 22:00,144000,70
       KEM Hospital,2026-09-26 02:00,14400,38

   The next day and night, which nobody measured, are 100% measured and OVER. Cutting off would leave
   them out. Standard error has 14400, which counts only the overlap.
2. *A mistyped date or site can replace a loud night.* With `--handover`, two readings of 28800 seconds
   from 2026-09-25 22:00, at 70 and 38, give 38.0 and "within". The only sign is the number on standard
   error, which doesn't say when, and isn't in a saved report.
3. *A file that's cut short in its last level is accepted.* `KEM Hospital,2026-09-25 22:00,28800,70`,
   cut after the `7`, gives 7.0 and "within", with no warning. Cut after the comma, a row is a gap.
4. *A gap row can't withdraw a reading.* A night at 38, with a gap row over its last seven hours because
   the meter failed, is still 100% measured and "within", with no warning.
5. *A mistyped year in an extension moves the allowance.* With Gauri Visarjan in 2025, Diwali is granted
   and not refused. The only sign is a section for 2025 in the report.
6. *The episodes' CSV writes a site named `=1+1` as it is*, and a spreadsheet would run it as a formula.
   That matters only if the plan comes from someone you don't trust.
