# Notes

## Open questions
SPEC.md is a short brief, so these were decided without the owner.

- **How much overload is acceptable?** For memory, none. Processor and disk only slow a server down,
  so by default 0.5% of their samples may be short of headroom (`--tolerance`). Those samples can
  all fall on one day, such as the end of a month. `--tolerance 0` allows none.
- **What is too little history?** By default, under 14 days of monitored time for any one of the
  three resources (`--min-days`). A sample vouches for 5 minutes at most (`--interval`). The
  interval isn't guessed from the data, since regular gaps would then pass for monitored time.
- **May the advice be a dearer size?** Yes, with a negative saving. Recommending the current size
  when it lacks the headroom would break the rule about memory.

## Rules that must always hold
1. The overloads that I'm shown, their excess and their worst day are exactly what a plain loop over
   my samples would find.
2. A recommended size always holds my highest recorded memory use, plus the headroom I asked for.
3. A gap in my monitoring never counts as idle time, or as history.
4. A server with too little history is left unchanged.
5. I'm never told to pay for a size when a cheaper one has enough headroom.
6. A row that can't be read stops the run. I never get advice from only part of my data.
