# Server Size Advisor

`size-advisor` tallies how often each server's recorded load would overflow smaller machines, and
recommends the cheapest size with enough headroom. To build it and try it on made-up samples:

    stet build -o tmp/size-advisor
    sh example/samples.sh | tmp/size-advisor --prices example/prices.csv --servers example/servers.csv -

It prints:

    SERVER   CURRENT  ADVICE     SAVING  OVERLOADS  WHY
    web      xlarge   medium     210.24         29  small lacks memory
    cache    xlarge   large      140.16          0  medium lacks memory
    reports  xlarge   large      140.16          0  medium lacks disk
    search   medium   large      -70.08          0  medium lacks memory
    new      large    unchanged       -          -  too little history: 5.0 days of cpu

    Monthly cost: 1,051.20 now, 630.72 as advised. Saving: 420.48.

OVERLOADS counts the readings that would have exceeded the advised size. WHY names the next size
down in price, and the resources that rule it out.

## Input
The files are CSV with a header. Columns may be in any order, and extra ones are ignored.

| File | Columns |
|-|-|
| `--prices` | `size`, `cpu_cores`, `memory_gib`, `disk_mb_s`, `monthly_price` |
| `--servers` | `server`, and its current `size` |
| samples: one or more files, or `-` for standard input | `time`, `server`, `cpu_cores`, `memory_gib`, `disk_mb_s` |

A sample gives what was in use, so `cpu_cores` is busy cores and not a percentage. Its time is like
`2026-03-01T14:05:00Z`, or whole seconds since 1970. Rows may be in any order. A missing row, a blank
cell or `NaN` is a gap. Input that can't be read stops the run with exit code 2, and no advice.

## Options
| Option | Default | Meaning |
|-|-|-|
| `--headroom PERCENT` | 20 | A reading is *tight* on a size if it wouldn't fit with this much added. |
| `--tolerance PERCENT` | 0.5 | The share of processor readings, and of disk readings, that may be tight. No memory reading may be. |
| `--min-days N` | 14 | A server is left unchanged unless each resource was monitored for this long. |
| `--interval TIME` | 5m | The longest time that one sample stands for. Set it to how often you sample. |
| `--details` | | Also show the tallies for each smaller size and each resource. |

In the details, OVERLOADS counts the readings above the size's capacity, without headroom. EXCESS adds
up how far above it they were, in the resource's unit. WORST DAY is the UTC day with the most excess.

## Speed
Six months of five-minute samples for 1,000 servers (52 million rows, 2.8 GB) take about 0.5 seconds
and 27 MB on four cores with AVX-512, with 300 sizes. With `--details` they take 0.7 seconds and
59 MB. Memory grows with the servers and the cores, and not with the rows. `bench/fleet.py` writes
such a fleet.

That's for files in which each server's rows are in order of time, though the files may be named in
any order. If a server's rows aren't, the files are read again, and its samples are kept in memory, at
about 25 bytes a row. If any samples come from standard input or a pipe, all of them are kept.

## What's proved, and what's tested
These are proved, from a server's tallies to the choice of a size:
- A recommended size holds the peak use of memory that was found, plus the headroom.
- No size with enough of all three resources is cheaper than the recommended one. "No size fits" is
  only said when none has enough.
- A server is left unchanged if the history that was found for any resource is too short.

Making those tallies is only tested, against plain loops, apart from these proved pieces:
- Each size is matched with its own capacity, and with the highest load that leaves it the headroom.
- The SIMD loops that compare up to 288 readings with one limit give a plain loop's count and excess.

So it's only tested that the peak is the highest recorded use, that gaps add no readings or history,
and that the overloads, excess and worst day that are shown equal a plain loop's. That includes the
SIMD search that takes over when many limits lie among the readings. Also only tested are reading the
files, merging repeated samples, breaking ties, naming the resource that prevents going smaller, the
savings, and the printed report. Overflow and indexes that aren't proved safe are checked at run time,
apart from the sums in that search, which is only used on loads too small to overflow them.
