# Server Size Advisor

Most teams rent some machines that are larger than they need. `size-advisor` is a command that finds
them. You give it a price list of machine sizes, a list of your servers, and samples of each server's
use of processor, memory and disk traffic. It tells you the cheapest size that would have carried each
server's load with room to spare, what the move would save, and what prevents going smaller.

## Try it
Run these two commands in this folder. They build the program, and give it 60 days of made-up samples
for five servers.

    stet build -o tmp/size-advisor
    sh example/samples.sh | tmp/size-advisor --prices example/prices.csv --servers example/servers.csv -

The second one prints this report:

    SERVER   CURRENT  ADVICE     SAVING  OVERLOADS  WHY
    web      xlarge   medium     210.24         29  small lacks memory
    cache    xlarge   large      140.16          0  medium lacks memory
    reports  xlarge   large      140.16          0  medium lacks disk
    search   medium   large      -70.08          0  medium lacks memory
    new      large    unchanged       -          -  too little history: 5.0 days of cpu

    Monthly cost: 1,051.20 now, 630.72 as advised. Saving: 420.48.

- SAVING is for a month. It's negative for `search`, which needs a dearer size than it has.
- OVERLOADS counts the readings that would have exceeded the advised size. The three resources are
  counted separately and added up, so a sample that overloads two of them counts twice.
- WHY names the next size down in price, and the resources that rule it out.

For your own servers, name your own [files](#the-files) in the same way, with the files of samples in
place of the `-`.

## How a size is chosen
A *reading* is one recorded load of one resource. *Headroom* is the room to spare that you want above
each reading, and it's 20% unless you say otherwise. A reading is *tight* on a size if it wouldn't fit
there with the headroom added. So 7 GiB of memory in use is tight on a size that has 8 GiB.

A size has *enough* memory only if no reading of memory is tight on it, since a server that runs out of
memory crashes. One that's short of processor or disk only slows down, so those may be tight for a small
share of the time. That share is the *tolerance*, and it's 0.5% unless you say otherwise.

The advice is the cheapest size that has enough of all three. At equal prices the current size wins, and
then the first in the price list. A server is left unchanged if no size has enough, or if it has less
than 14 days of history for some resource. How long ago that history was makes no difference.

### History and gaps
A reading stands for the time until that server's next reading of that resource, and for one
`--interval` at most. The last one stands for a whole interval. These times add up to the resource's
*history*, so an export may mix several rates. Any other time is a *gap*, which counts neither as history
nor as idle time.
- A `NaN` isn't a reading, but marks the start of a gap. It ends the time of the reading before it, for
  that resource. A load at the same instant, in any file, wins over it.
- A blank cell isn't a reading either, and it ends nothing. Like a missing row, it only says that the
  resource wasn't sampled then.
- Several loads of one server and resource at the same instant are one reading, the highest.

## The files
The files are CSV with a header, and their columns may be in any order. Extra columns are ignored, unless
a [rule](#rules) names them.

| File | Columns |
|-|-|
| `--prices` | `size`, `cpu_cores`, `memory_gib`, `disk_mb_s`, `monthly_price` |
| `--servers` | `server`, and its current `size` |
| samples: one or more files, or `-` for standard input | `time`, `server`, `cpu_cores`, `memory_gib`, `disk_mb_s` |

A sample gives what was in use, so `cpu_cores` is busy cores and not a percentage. Its time is like
`2026-03-01T14:05:00Z`, or whole seconds since 1970. The rows may be in any order.

In every file, each row has to be on one line, and so does the header. So a quoted cell may hold commas
and doubled quotes, but no line break, even in a column that's ignored. Only LF and CR LF end a line. A
CR by itself doesn't, so it may be inside a quoted cell.

Input that can't be read stops the run with exit code 2, and you get no advice. So do samples whose last
line doesn't end in a line feed, since they may have been cut off. The exit code is 3 if the report
couldn't be written, or 141 if its reader went away. Otherwise it's 0, whatever the advice is.

## Options
| Option | Default | Meaning |
|-|-|-|
| `--headroom PERCENT` | 20 | This is the room to leave above each reading. |
| `--tolerance PERCENT` | 0.5 | Tight readings may stand for this share of the processor's history, and of the disk's. |
| `--min-days N` | 14 | A server is left unchanged unless each resource has this much history. |
| `--interval TIME` | 5m | One reading stands for this long at most. It isn't guessed from the samples, so set it to the longest time between yours. |
| `--min-saving AMOUNT` | 0 | A move has to save this much a month. See [Small savings](#small-savings). |
| `--rules FILE` | | This gives each server its own limits, headroom and tolerance. See [Rules](#rules). |
| `--details` | | The report also shows the figures for each smaller size and each resource. |

Giving `--prices`, `--servers` or `--rules` more than once stops the run with exit code 2, even if it's
the same file. Of any other option, the last wins.

In the details, TIGHT is the share of the history that tight readings stand for, rounded up. The other
figures count each reading once. OVERLOADS counts the readings above the size's capacity, without
headroom. EXCESS adds up how far above it they were, in the resource's unit. WORST DAY is the UTC day
with the most excess, or the earliest of those that tie.

## Small savings
`--min-saving AMOUNT` keeps a server on its current size if that has enough processor, memory and disk,
and the move would save less than AMOUNT a month. Exactly AMOUNT is worth the move. It's from 0 to
1,000,000,000, with at most two decimal places. With `--min-saving 150`, the example above prints:

    SERVER   CURRENT  ADVICE     SAVING  OVERLOADS  WHY
    web      xlarge   medium     210.24         29  small lacks memory
    cache    xlarge   xlarge       0.00          0  large saves only 140.16
    reports  xlarge   xlarge       0.00          0  large saves only 140.16
    search   medium   large      -70.08          0  medium lacks memory
    new      large    unchanged       -          -  too little history: 5.0 days of cpu

    Monthly cost: 1,051.20 now, 911.04 as advised. Saving: 140.16.

A server that's kept has its current size's OVERLOADS and price, and WHY names the size that it would
have moved to. It isn't kept on a size that its [rules](#rules) don't allow, however little the move
saves.

## Rules
`--rules FILE` gives each server its own rules. It's a CSV like `example/rules.csv`:

    server,same,sizes,headroom,tolerance,note
    *,,medium|*large,,,small is being retired
    cache,,,50,,room to grow
    re*,size,,,,licensed
    web,,,,0,no slow days

With `--rules example/rules.csv`, the example above prints:

    SERVER   CURRENT  ADVICE     SAVING  OVERLOADS  WHY
    web      xlarge   large      140.16          0  medium lacks cpu
    cache    xlarge   xlarge       0.00          0  large lacks memory
    reports  xlarge   xlarge       0.00          0  no cheaper size is allowed
    search   medium   large      -70.08          0  medium lacks memory
    new      large    unchanged       -          -  too little history: 5.0 days of cpu

    Monthly cost: 1,051.20 now, 981.12 as advised. Saving: 70.08.
    With every size allowed: 840.96.

The last line is what the advice would cost without `sizes` and `same`, and with any `--min-saving`.

| Column | Meaning |
|-|-|
| `server` | A pattern for whole names. `*` stands for any text, even none, and every other character for itself. Only this column is required. |
| `sizes` | Such patterns, separated by `\|`. A size has to match one. |
| `same` | Columns of the price list, separated by `\|`, in which a size has to have the same text as the current size. So `size` pins a server, and `family` keeps it in its family, if the price list has such a column. `-` alone names none. |
| `headroom`, `tolerance` | These replace the options, and take the same values. |
| `note` | It's ignored. |

Spaces around cells and around `|` don't count. For each server and column, the last matching row whose
cell isn't blank wins. Without one, the option applies, or there's no limit.

A size is *allowed* if it passes both `sizes` and `same`, and the current size gets no exception. The
advice is the cheapest allowed size that has enough, even if it's dearer, and WHY names the next
allowed size down, unless `--min-saving` keeps the server where it is. If no allowed size fits, or none
is allowed, WHY says so, and the server is left unchanged. The details show each server's rules, and
leave out the sizes that aren't allowed, apart from the current one.

These stop the run with exit code 2, even in a row that's overridden or matches no server:
- an unknown, repeated or missing column, a blank `server`, or a bad number
- a pattern in `sizes` that matches no size
- a column in `same` that the price list lacks or has twice

## Warnings
There are four warnings. They go to standard error, and change neither the report nor the exit code.
- **The price list, the servers or the rules don't end in a line feed.** The last line may have been cut
  off. These files are often typed by hand, so unlike samples they aren't refused for it.
- **A row of the rules matches no listed server.**
- **Some samples are of a server that isn't listed.** They aren't used.
- **A server's samples stopped long ago.** A server with enough history gets this warning if its last
  reading of some resource is more than 14 days before the newest reading of any listed server. Today's
  date plays no part. So one reading that's dated far in the future makes every other server with enough
  history get the warning.

The last of these gives the UTC day of the earliest of the server's three last readings:

    size-advisor: web has no reading of memory after 2026-03-01, more than 14 days before the latest of any server

Two things can't be noticed, and get no warning. One is a file that was cut off just after a line ending.
The other is a gap at the same hours of every day, so a server that's only monitored at night is judged
on its nights alone.

## Speed
Six months of five-minute samples for 1,000 servers (52 million rows, 2.8 GB) take about 0.5 seconds
and 27 MB on four cores with AVX-512, with 300 sizes. With `--details` they take 0.7 seconds and
59 MB. Memory grows with the servers and the cores, and not with the rows. `bench/fleet.py` writes
such a fleet. Samples that come more often than `--interval` take about a quarter longer, since each
has to be weighed. Giving every server its own row of rules and its own headroom adds up to a tenth
to the time, and about 3 MB.

That's for files in which each server's rows are in order of time, though the files may be named in
any order. If a server's rows aren't, or two files overlap in time, the files are read again, and its
samples are kept in memory, at about 25 bytes a row. For the whole of that fleet, that takes about 7
seconds and 1.3 GB, and so can finding a bad row or a cut-off line. If any samples come from standard
input or a pipe, all of them are kept.

## What's proved, and what's tested
The compiler proves some things for every possible input. The others are tested on examples and on
generated inputs, often against a slow, plain version of the same job.

The proofs start from the options, lists, rules and samples as they were read, with loads rounded up to
a thousandth, and end at each server's advice. They hold for ordinary files, pipes and rows that are out
of order alike. Reading the text and printing the report are only tested.

### Proved
These hold for every run that gets as far as giving advice.

**The advice is safe.**
- An advised size is allowed and has enough of all three resources, whatever `--min-saving` is. It holds
  every recorded use of memory, plus the server's headroom.
- Whether a size has enough is decided by its own capacity, the server's own headroom, and the server's
  tolerance as an exact share of the history.
- A server is said to have too little history, and is advised no size, exactly when some resource has
  less than `--min-days` of it.

**The advice is the cheapest.**
- No allowed size that has enough is cheaper than the advised one, unless that's the current size and the
  move would save less than `--min-saving`. At equal prices the current size wins, and then the first
  listed.
- A server whose current size is allowed and has enough is never moved for less than `--min-saving`.
- A server with enough history only goes without an advised size when no allowed size has enough.
- The size that's picked for WHY is the next allowed one down in price, or the dearest allowed if none
  fits. If `--min-saving` keeps the server, it's the cheapest allowed size that has enough.

**The figures are exact.** They're what you'd find by going through the readings one at a time.
- That goes for each resource's peak and its number of readings. Blanks and `NaN`s add no readings, and
  samples at one instant are one reading, the highest.
- It goes for the overloads and the tight time of processor and disk, on every size. With `--details` it
  also goes for those of memory, and for each excess and worst day.
- A resource's history is exactly the time that its readings stand for, so no gap is part of it.
- Sampling more or less often doesn't change the advised size, as long as the samples show the same
  gaps, and the same load at every moment outside them.

**Each server gets its own rules.** In each column of the rules, it gets the last cell that isn't blank
among the rows that match it. Without one, the option applies, or there's no limit. No other row changes
its rules.

**Samples that stopped are found.** A server is picked for that warning exactly when it has enough
history, and one of its last readings is more than 14 days before the newest of any listed server. The
time that's picked is the earliest of its three. A `NaN` or a blank never passes for a last reading.

**The report waits for the samples.**
- It isn't begun until every file of samples has been checked for changes, after the last read.
- Unless some samples come from `-`, the program first tries to do without keeping the rows in memory. If
  it does keep them, it opens every file to do so, and gives no report if one is refused.

### Only tested
- **Reading the options, the two lists and the samples is tested.** That includes giving each line to the
  right server, telling a `NaN` from a blank, and stopping at a line that's bad or has no ending. It also
  includes that every row is counted once, however the work is shared among the cores, and whether or not
  the rows are kept in memory. Small files are cut off at every byte.
- **Reading the rules is tested.** That includes what a pattern matches, which sizes and columns a cell
  names, that `same` compares each size's own cells, and refusing slips. Every pattern of up to four
  characters, from a set of five, is tried on every such name.
- **It's tested that empty rows change nothing, and that no row of the lists or the rules is lost.**
  Empty rows and notes with stray quotes are put in at random places, and each option is given twice.
- **Noticing a read that fails, or a file that changes during a run, is tested.** A failure, part of a
  new line and eight kinds of change are each tried at every step of a small run on a simulated disk.
- **Printing the report and the warnings is tested.** That includes showing each server with its own
  history and rules, the wording of WHY, the sizes in the details, rounding TIGHT, adding up the
  overloads and the savings, and the cost with every size allowed.
- **It's tested that a run finishes,** and that files in order of time needn't be kept in memory. The
  times and the memory above were measured by hand.

Where it isn't proved that a number can't overflow, or that a position is inside its list, the program
checks as it runs, and stops rather than give a wrong figure. It checks the order of the capacities in
the same way. The sums in its fastest loops have no such check, and are proved not to overflow.

[NOTES.md](NOTES.md) has the finer rules, and [AGENTS.md](AGENTS.md) is a guide to the code.
