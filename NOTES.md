# Notes

## Rules that must always hold
1. The overloads that I'm shown, their excess and their worst day are exactly what a plain loop over
   my samples would find.
2. A size that I'm advised is allowed by the server's rules, has enough processor, memory and disk, and
   holds the highest recorded memory use plus the server's own headroom, whatever `--min-saving` is. No
   cheaper size does all that, unless the advised one is the current size and the move would save less
   than `--min-saving`.
3. A gap in my monitoring never counts as idle time or as history. A gap is any time that no reading
   stands for.
4. A server with too little history is left unchanged.
5. I never get advice from only part of my data. Every row of samples, prices, servers and rules is
   read, or the run stops. A last line with no line feed may have been cut off, so in samples it stops
   the run, and in the other files it gets a warning.
6. Sampling the same load more often over the same time never changes the size that I'm advised.
   That's the time that the readings stand for, and the last one stands for a whole interval.
7. A row of rules that doesn't match a server never changes that server's advice.
8. A typing slip never drops a rule unnoticed: it stops the run, or gets a warning if it only leaves
   a row with no server.
9. An empty row never changes my advice.
10. I'm warned whenever a server is judged on samples that stopped more than 14 days before the newest.

## Other rules
- If no allowed size fits, a server stays on its size even if its rules don't allow that one.
- Of sizes that tie for a place in WHY, it names the first listed.
- Exactly the tolerance is enough. Its time may all fall on one day, and `--tolerance 0` allows none.
- `With every size allowed` may be above the advised cost. For one thing, `--min-saving` then keeps a
  server that only its rules made move.
- Zeros at the end of `--min-saving` don't count as decimal places, so `2.500` is `2.50`.
- The warning about samples that stopped goes by the readings' own times, not by the time that they
  stand for. Of resources that stopped at once, it names the first of processor, memory and disk.
- A load may have an exponent. Rounding loads up to a thousandth changes no count of overloads, but the
  excess and the headroom are worked out from the rounded loads.
- A capacity may have three decimal places, and a price two. Loads and capacities go up to 1,000,000,
  and prices up to 1,000,000,000.
- Names are matched exactly, apart from spaces around them. A size or a server that's listed twice is
  refused, and so is a current size that has no price.
- A line with nothing on it is skipped, unless it's above the header of some samples. So is a row of
  empty cells, like `,,,,,`, below the header of the price list or the servers. Anywhere else such a row
  is refused, and so is one with spaces in it, or with too few or too many cells.
- Rows that are added to a file of samples during a run may be left out. A file that's in the middle
  of a line when the run begins is refused as cut off, but part of a line that's added later is not.
- If a file is cut short, overwritten, replaced or removed during a run, the run stops. A change is
  judged by the file's identity, size, time and old last kilobyte, so one that's edited in place
  before that kilobyte, and also grows, passes for one that only grew.
- The details leave out sizes that cost more than both the current and the advised size, unless
  no allowed size fits. With too little history they show the tallies, but judge no size.
- `same` compares text, so `2` isn't `2.0`, and two blank cells are alike.
- A `|` with nothing on one side of it is refused, and so is a column of the rules that has no name.
- Patterns tell capitals from small letters, and have no way to ask for a real `*`.
