# Server Size Advisor

`size-advisor` tallies how often each server's recorded load would overflow smaller machines, and
recommends the cheapest size with enough headroom. To build it and try it on made-up samples:

    stet build -o tmp/size-advisor
    sh example/samples.sh | tmp/size-advisor --prices example/prices.csv --servers example/servers.csv -

It prints:

    SERVER   CURRENT  ADVICE     SAVING  OVERLOADS  WHY
    web      xlarge   medium     210.24         29  small lacks memory
    cache    xlarge   large      140.16          0  medium lacks memory
    reports  xlarge   large      140.16          0  medium lacks disk
    search   medium   large      -70.08          0  medium lacks memory
    new      large    unchanged       -          -  too little history: 5.0 days of cpu

    Monthly cost: 1,051.20 now, 630.72 as advised. Saving: 420.48.

OVERLOADS counts the readings that would have exceeded the advised size, for each resource, and adds
them up. WHY names the next size down in price, and the resources that rule it out.

## Input
The files are CSV with a header. Columns may be in any order. Extra ones are ignored, unless a
[rule](#rules) names them. In every file, each row has to be on one line, and so does the header. So a
quoted cell may hold commas and doubled quotes, but no line break, even in a column that's ignored.

| File | Columns |
|-|-|
| `--prices` | `size`, `cpu_cores`, `memory_gib`, `disk_mb_s`, `monthly_price` |
| `--servers` | `server`, and its current `size` |
| samples: one or more files, or `-` for standard input | `time`, `server`, `cpu_cores`, `memory_gib`, `disk_mb_s` |

A sample gives what was in use, so `cpu_cores` is busy cores and not a percentage. Its time is like
`2026-03-01T14:05:00Z`, or whole seconds since 1970. Rows may be in any order. Input that can't be
read stops the run with exit code 2, and no advice.

So do samples whose last line doesn't end in a line feed, since they may have been cut off. The price
list, the servers and the rules are often typed by hand, so they only get a warning on standard error
for that, which changes neither the report nor the exit code. A cut just after a line ending can't be
noticed.

A reading stands for the time until that server's next reading of that resource, and for one
`--interval` at most. The last one stands for a whole interval. These times add up to the resource's
history, so an export may mix several rates. Any other time is a gap, which counts neither as history
nor as idle time.
- `NaN` marks the start of a gap: it ends the time of the reading before it, for that resource. A load
  at the same instant, in any file, wins over it.
- A blank cell ends nothing. Like a missing row, it only says that the resource wasn't sampled then.

A server with enough history gets a warning on standard error if its last reading of some resource is
more than 14 days before the newest reading of any listed server. `NaN`s and blanks aren't readings, and
today's date plays no part. The warning gives the UTC day of the earliest of its three last readings, and
changes neither the report nor the exit code:

    size-advisor: web has no reading of memory after 2026-03-01, more than 14 days before the latest of any server

A gap at the same hours of every day isn't noticed. A server that's only monitored at night is judged on
its nights alone, with no warning.

## Options
| Option | Default | Meaning |
|-|-|-|
| `--headroom PERCENT` | 20 | A reading is *tight* on a size if it wouldn't fit with this much added. |
| `--tolerance PERCENT` | 0.5 | The share of the processor's history, and of the disk's, that tight readings may stand for. No memory reading may be tight. |
| `--rules FILE` | | Each server's own limits, headroom and tolerance. See [Rules](#rules). |
| `--min-days N` | 14 | A server is left unchanged unless each resource was monitored for this long. |
| `--min-saving AMOUNT` | 0 | The least monthly saving that's worth a move. See [Small savings](#small-savings). |
| `--interval TIME` | 5m | The longest time that one sample stands for. Set it to the longest time between your samples. |
| `--details` | | Also show the tallies for each smaller size and each resource. |

Giving `--prices`, `--servers` or `--rules` more than once stops the run with exit code 2, even if it's
the same file. Of any other option, the last wins.

In the details, TIGHT is the share of the history that tight readings stand for, rounded up. The other
figures count each reading once. OVERLOADS counts the readings above the size's capacity, without
headroom. EXCESS adds up how far above it they were, in the resource's unit. WORST DAY is the UTC day
with the most excess.

## Small savings
`--min-saving AMOUNT` keeps a server on its current size if that has enough processor, memory and disk,
and the move would save less than AMOUNT a month. Exactly AMOUNT is worth the move. It's from 0 to
1,000,000,000, with at most two decimal places. With `--min-saving 150`, the command at the top prints:

    SERVER   CURRENT  ADVICE     SAVING  OVERLOADS  WHY
    web      xlarge   medium     210.24         29  small lacks memory
    cache    xlarge   xlarge       0.00          0  large saves only 140.16
    reports  xlarge   xlarge       0.00          0  large saves only 140.16
    search   medium   large      -70.08          0  medium lacks memory
    new      large    unchanged       -          -  too little history: 5.0 days of cpu

    Monthly cost: 1,051.20 now, 911.04 as advised. Saving: 140.16.

A server that's kept has its current size's OVERLOADS and price, and WHY names the size that it would
have moved to. It isn't kept on a size that its [rules](#rules) don't allow, however little the move
saves.

## Rules
`--rules FILE` gives each server its own rules. It's a CSV like `example/rules.csv`:

    server,same,sizes,headroom,tolerance,note
    *,,medium|*large,,,small is being retired
    cache,,,50,,room to grow
    re*,size,,,,licensed
    web,,,,0,no slow days

With `--rules example/rules.csv`, the command at the top prints:

    SERVER   CURRENT  ADVICE     SAVING  OVERLOADS  WHY
    web      xlarge   large      140.16          0  medium lacks cpu
    cache    xlarge   xlarge       0.00          0  large lacks memory
    reports  xlarge   xlarge       0.00          0  no cheaper size is allowed
    search   medium   large      -70.08          0  medium lacks memory
    new      large    unchanged       -          -  too little history: 5.0 days of cpu

    Monthly cost: 1,051.20 now, 981.12 as advised. Saving: 70.08.
    With every size allowed: 840.96.

The last line is what the advice would cost without `sizes` and `same`, and with any `--min-saving`.

| Column | Meaning |
|-|-|
| `server` | A pattern for whole names. `*` stands for any text, even none, and every other character for itself. Only this column is required. |
| `sizes` | Such patterns, separated by `\|`. A size has to match one. |
| `same` | Columns of the price list, separated by `\|`, in which a size has to have the same text as the current size. So `size` pins a server, and `family` keeps it in its family, if the price list has such a column. `-` alone names none. |
| `headroom`, `tolerance` | These replace the options, and take the same values. |
| `note` | It's ignored. |

Spaces around cells and around `|` don't count. For each server and column, the last matching row whose
cell isn't blank wins. Without one, the option applies, or there's no limit.

A size is *allowed* if it passes both `sizes` and `same`, and the current size gets no exception. The
advice is the cheapest allowed size that has enough, even if it's dearer, and WHY names the next
allowed size down, unless `--min-saving` keeps the server where it is. If no allowed size fits, or none
is allowed, WHY says so, and the server is left unchanged. The details show each server's rules, and
leave out the sizes that aren't allowed, apart from the current one.

These stop the run with exit code 2, even in a row that's overridden or matches no server:
- an unknown, repeated or missing column, a blank `server`, or a bad number
- a pattern in `sizes` that matches no size
- a column in `same` that the price list lacks or has twice

Otherwise, a row that matches no listed server gets a warning on standard error.

## Speed
Six months of five-minute samples for 1,000 servers (52 million rows, 2.8 GB) take about 0.5 seconds
and 27 MB on four cores with AVX-512, with 300 sizes. With `--details` they take 0.7 seconds and
59 MB. Memory grows with the servers and the cores, and not with the rows. `bench/fleet.py` writes
such a fleet. Samples that come more often than `--interval` take about a quarter longer, since each
has to be weighed. Giving every server its own row of rules and its own headroom adds up to a tenth
to the time, and about 3 MB.

That's for files in which each server's rows are in order of time, though the files may be named in
any order. If a server's rows aren't, or two files overlap in time, the files are read again, and its
samples are kept in memory, at about 25 bytes a row. For the whole of that fleet, that takes about 7
seconds and 1.3 GB, and so can finding a bad row or a cut-off line. If any samples come from standard
input or a pipe, all of them are kept.

## What's proved, and what's tested
The proofs start from the options, lists, rules and samples as they were read, with loads rounded up to
a thousandth, and end at each server's advice. They cover ordinary files, pipes and rows that are out of
order alike. `src/model.stet` has the plain loops that they refer to.

So *allowed* below means allowed by the rules and the price list as they were read. That `same` compares
each size's own cells is only tested.

These are proved of every run that gets as far as giving advice:
- In each column of the rules, a server gets the last cell that isn't blank among the rows that match
  it. Without one, the option applies, or there's no limit. No other row changes its rules.
- A recommended size is allowed, and holds every recorded use of memory, plus the server's headroom.
- Blanks and `NaN`s add no readings, and samples at one instant are one reading, the highest. The peak
  and the number of readings are exactly a plain loop's.
- A resource's history is exactly the time that its readings stand for, so no gap is part of it, as
  idle time or otherwise.
- For every size, the overloads and the tight time of processor and disk are exactly a plain
  loop's. With `--details` so are those of memory, and each excess and worst day. No day has more
  excess than the worst, and no earlier day has as much. That includes all of the SIMD tallying.
- Whether a size has enough of a resource is decided by that size's own capacity, the server's own
  headroom, and its tolerance as an exact share of the history.
- Sampling more or less often doesn't change the advised size, as long as the samples show the same
  gaps, and the same load at every moment outside them.
- A recommended size has enough of all three, whatever `--min-saving` is. No allowed size with enough
  is cheaper, unless the recommended one is the current size and the move would save less than
  `--min-saving`. At equal prices the current size wins, and then the first listed. A server with enough
  history is only left without a recommendation when no allowed size has enough.
- A server whose current size is allowed and has enough is never moved for less than `--min-saving`.
- The size that's picked for WHY is the next allowed one down in price, or the dearest allowed if none
  fits. If `--min-saving` keeps the server, it's the cheapest allowed size that has enough.
- A server's history is called too short, and no size is recommended, exactly when some resource was
  monitored for less than `--min-days`.
- A resource's last reading is its latest recorded load, whatever `NaN`s and blanks follow. A server is
  picked for a warning exactly when it has enough history, and one of its last readings is more than 14
  days before the newest of any listed server. The time that's picked is the earliest of its three.
- Unless some samples come from `-`, it tries to tally the files as they're read before it keeps any
  rows in memory. If it does keep rows, it opens every file, and gives no report if one is refused.
- The report isn't begun until every file of samples has been checked for changes, after the last read.

These are only tested, mostly against plain versions:
- **Reading.** That's the options and the two lists, turning each line into a row of the right server,
  telling `NaN` from a blank, and stopping at a line that's bad or has no ending. A small export, the
  lists and the rules are cut at every byte, and part of a line is added at every file operation. It's
  also that every line is read once wherever the files are cut, that every batch of rows is handed on,
  that the right servers' rows are kept, and that every core's tallies reach the place where they're
  joined.
- **Reading the rules.** That's what a pattern matches, which sizes and columns a cell names, finding
  each size's cells for `same`, refusing slips, and printing the warnings. Every pattern of up to four
  characters, from a set of five, is tried on every such name.
- **That empty rows change nothing, and that no row of the lists or the rules is lost.** Empty rows and
  notes with stray quotes are drawn at random places, and each option is given twice.
- **Noticing a read that fails, or a file that changes during a run.** Failures and eight kinds of
  change are tried at every file operation of a small run on a simulated disk.
- **The report.** That's pairing each server with its own history and rules, looking up and printing
  the figures, choosing the wording of WHY and the sizes in the details, rounding TIGHT, adding the
  three resources' overloads, naming the resources that are short or were monitored least, the
  savings, and the cost with every size allowed. It's also printing each warning about samples that
  stopped, with its server's name and its day, in the order of the list.
- **That a run finishes,** and that files in order of time can be tallied as they're read. The times
  and the memory above were measured by hand.

Overflow and indexes that aren't proved safe are checked at run time, and so is the order of the list
of capacities. The SIMD sums have no such check, and are proved not to overflow.
