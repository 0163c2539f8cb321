# Notes

## Open questions
SPEC.md is a short brief, so these were decided without the owner.

- **How much overload is acceptable?** For memory, none. Processor and disk only slow a server down,
  so by default they may be short of headroom for 0.5% of their history (`--tolerance`). That time
  can all fall on one day, such as the end of a month: in seven months, a whole day may be
  overloaded. `--tolerance 0` allows none.
- **What is too little history?** By default, under 14 days of monitored time for any one of the
  three resources (`--min-days`). A sample vouches for 5 minutes at most (`--interval`). The
  interval isn't guessed from the data, since regular gaps would then pass for monitored time.
- **May the advice be a dearer size?** Yes, with a negative saving. Recommending the current size
  when it lacks the headroom would break the rule about memory.
- **May a file grow during a run?** Yes, so that a collector needn't be stopped. So a file that both
  grows and is edited in place, with its old last kilobyte as it was, passes for one that only grew.
  The alternative is to stop at any change.
- **Is a sample that overloads both processor and disk one overload, or two?** The summary counts
  two, so it can show more overloads than samples.

## Rules that must always hold
1. The overloads that I'm shown, their excess and their worst day are exactly what a plain loop over
   my samples would find.
2. A recommended size always holds my highest recorded memory use, plus the headroom I asked for.
3. A gap in my monitoring never counts as idle time or as history. A gap is any time that no reading
   stands for.
4. A server with too little history is left unchanged.
5. I'm never told to pay for a size when a cheaper one has enough headroom.
6. A row that can't be read stops the run. I never get advice from only part of my data.
7. Sampling the same load more often over the same time never changes the size that I am advised.
8. I never get advice from part of a line.

## Other rules
- If no size fits, the server is left unchanged, and the report says what the dearest size lacks.
- Among sizes of equal price, the current one is recommended, and otherwise the first listed. Among
  equally bad days, the earliest is the worst. WHY names the first listed of the sizes that tie.
- Samples of one server at the same instant are one reading, the highest for each resource.
- Exactly the tolerance is enough.
- How long ago the samples were taken doesn't matter.
- Loads are rounded up to a thousandth of their unit, and may have an exponent. That changes no count
  of overloads, but the excess and the headroom are worked out from the rounded loads.
- A capacity may have three decimal places, and a price two. Loads and capacities go up to 1,000,000,
  and prices up to 1,000,000,000.
- Names are matched exactly, apart from spaces around them. A size or a server that's listed twice is
  refused, and so is a current size that has no price.
- Samples of a server that isn't listed get a warning on standard error, and aren't used.
- A row of samples has to be on one line, so a quoted cell can't hold a line break.
- Rows that are added to a file of samples during a run may be left out. If one is cut short,
  overwritten, replaced or removed meanwhile, the run stops. A change is judged by the file's
  identity, size, time and old last kilobyte.
- The details leave out sizes that cost more than both the current and the advised size, unless
  nothing fits. With too little history they show the tallies, but judge no size.
- The exit code is 0 whatever the advice is, and 3 if the output couldn't be written, or 141 if its
  reader went away.
