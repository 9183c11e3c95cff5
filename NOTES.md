# Notes

## Open questions about the spec
1. **Which limit holds during an extension?** The zone's day limit, unless the plan gives that zone
   an extension limit of its own.
2. **What if more late nights are declared than the year allows?** The earliest are granted. The
   rest are listed as refused, and their hours are judged against the night limit.
3. **Is the allowance for each zone?** No, there is one for the whole plan. A night uses one
   extension, however many zones or declarations it has.
4. **How little data is too little?** Less than 75% of the period, unless the plan sets another share.
5. **Is the night on both sides of an extension one period?** No. Each unbroken stretch is averaged
   and judged by itself.

## Rules that must always hold
1. Every second that I measured is counted in exactly one period.
2. An extension changes the limit only in the zones and hours that it names.
3. A late night uses just one extension, even if it crosses midnight.
4. No year gets more late nights than its allowance.
5. A level is the average of the sound energy that was measured. A gap never counts as silence.
6. A poorly covered period gets no verdict.
7. Any other period is judged against its own zone's limit for those hours.
