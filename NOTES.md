# Notes

## Open questions
- **Should the last reading before an unmarked gap stand for less?** It stands for a whole interval,
  as the owner asked. So a monitor that samples until 12:04:50 covers almost five minutes more than
  one whose last sample is at 12:00, which can tip a borderline case. Rule 7 takes "the same time" to
  mean the time that the readings stand for. A `NaN` can say where the monitoring ended.

## Rules that must always hold
1. The overloads that I'm shown, their excess and their worst day are exactly what a plain loop over
   my samples would find.
2. A recommended size always holds my highest recorded memory use, plus the headroom I asked for.
3. A gap in my monitoring never counts as idle time or as history. A gap is any time that no reading
   stands for.
4. A server with too little history is left unchanged.
5. I'm never told to pay for a size when a cheaper one has enough headroom.
6. A row that can't be read stops the run. I never get advice from only part of my data.
7. Sampling the same load more often over the same time never changes the size that I am advised.
8. I never get advice from part of a line.

## Other rules
- If no size fits, the server is left unchanged, and the report says what the dearest size lacks.
- Among sizes of equal price, the current one is recommended, and otherwise the first listed. Among
  equally bad days, the earliest is the worst. WHY names the first listed of the sizes that tie.
- Samples of one server at the same instant are one reading, the highest for each resource.
- Exactly the tolerance is enough. Its time may all fall on one day, and `--tolerance 0` allows none.
- The interval isn't guessed from the data, since regular gaps would then pass for monitored time.
- The advice may be a dearer size, with a negative saving.
- A sample that overloads both processor and disk counts as two overloads.
- How long ago the samples were taken doesn't matter.
- Loads are rounded up to a thousandth of their unit, and may have an exponent. That changes no count
  of overloads, but the excess and the headroom are worked out from the rounded loads.
- A capacity may have three decimal places, and a price two. Loads and capacities go up to 1,000,000,
  and prices up to 1,000,000,000.
- Names are matched exactly, apart from spaces around them. A size or a server that's listed twice is
  refused, and so is a current size that has no price.
- Samples of a server that isn't listed get a warning on standard error, and aren't used.
- A row of samples has to be on one line, so a quoted cell can't hold a line break.
- Rows that are added to a file of samples during a run may be left out. A file that's in the middle
  of a line when the run begins is refused as cut off, but part of a line that's added later is not.
- If a file is cut short, overwritten, replaced or removed during a run, the run stops. A change is
  judged by the file's identity, size, time and old last kilobyte, so one that's edited in place
  before that kilobyte, and also grows, passes for one that only grew.
- The details leave out sizes that cost more than both the current and the advised size, unless
  nothing fits. With too little history they show the tallies, but judge no size.
- The exit code is 0 whatever the advice is, and 3 if the output couldn't be written, or 141 if its
  reader went away.
