# Reviews

## 2027-01-07, at d4a6024
One bug was found.

### Bug: a row of empty cells in the price list makes `same` allow the wrong sizes
A spreadsheet exports an empty row as `,,,,,`. The price list is accepted with one, and without `same`
the advice is right.

    printf '%s\n' size,cpu_cores,memory_gib,disk_mb_s,monthly_price,arch ,,,,, \
      x86.small,2,4,100,20,x86 x86.large,8,32,400,80,x86 \
      arm.small,2,4,100,15,arm arm.large,8,32,400,60,arm > prices.csv
    printf 'server,size\nweb,x86.large\n' > servers.csv
    printf 'server,same\n*,arch\n' > rules.csv
    { echo time,server,cpu_cores,memory_gib,disk_mb_s; seq -f '%.0f,web,1,2,10' 0 300 1209600; } > samples.csv
    tmp/main --prices prices.csv --servers servers.csv --rules rules.csv samples.csv

**The right answer** is `x86.small`, saving 60.00, as it is without the empty row. The rule keeps `web`
on x86, and rule 2 in NOTES.md says that a size which the rules don't allow is never advised. Refusing
the price list would also keep that rule.

**The program** moves it to arm, with exit code 0 and no warning:

    web     x86.large  arm.small   65.00          0  no size is cheaper

With `web` on `arm.large`, and the empty row moved to between the x86 and the arm sizes:
- It stays, with "no cheaper size is allowed". It should move to `arm.small`, which is allowed and saves
  45.00. That breaks rule 5.
- With two empty rows there, and `size` under `same` to pin it, it's moved to `arm.small`. It should
  stay. The details say "2 of 4 sizes allowed".

A line with nothing on it does no harm, and nor does an empty row after the last size.

### For the owner to decide
README.md or NOTES.md names each of these, so they aren't counted as bugs. Each was tried.
- **Should `--min-saving` keep a server on a size that its rules don't allow?** With `--min-saving 25`,
  such a server is moved to save 0.01. This is the open question in NOTES.md.
- **Should a list with no last line ending get a warning?** A price list cut in its last price, from
  `140.16` to `1`, moved a server from a size at 20.00 to that one, "saving" 19.00. The rules are read
  the same way: a headroom cut from `200` to `20` gave a smaller size.
- **Samples that are cut just after a line ending pass for whole.** Losing a last row of 20 GiB turned
  the advice from 32 GiB to 4 GiB.
- **A file that's edited in place during a run, and also grows, passes for one that only grew.** A peak
  of memory that was written into its first row was missed, with exit code 0.
- **The tolerance may all fall on one day.** A server that needed 6 cores for the whole of the last of
  200 days was advised 2. The only sign was 288 under OVERLOADS.

### What else was tried, and was right
- 3,000 random runs, with every line of the summary and the details compared with a separate model in
  Python. They had rules, `--min-saving`, tied prices, `NaN`s, blanks, repeats and loads up to the limit.
  Their files had columns and rows in several orders, CR LF, quotes, exponents, time zones, long cells
  and odd names. Some were piped, and some were large enough to be cut among the cores.
- The limits of the options, and slips in the lists and the rules: byte order marks, lone CRs, unclosed
  quotes, short and long rows, and spaces in a header.
- The same file twice, a link, a named pipe, an empty file, the report piped back in, a full disk, and a
  file that's cut short, replaced or added to during a run.
- README.md's fleet took 0.5 seconds and 28 MB. One month of it gave the same report when sorted by
  server, reversed, or split into 1,000 files. 100,000 servers with 10,000 rules took 3 seconds.

## 2027-01-07, at f8ace1f
This looked where the review above didn't. Two bugs were found, and each drops rules with exit code 0
and no warning. The bug above is still there. Both examples start from these files:

    printf '%s\n' size,cpu_cores,memory_gib,disk_mb_s,monthly_price \
      small,2,4,100,20 large,8,32,400,80 > prices.csv
    printf '%s\n' server,size app,large db,large web,large > servers.csv
    { echo time,server,cpu_cores,memory_gib,disk_mb_s
      for s in app db web; do seq -f "%.0f,$s,1,2,10" 0 300 1209600; done; } > samples.csv
    advise() { tmp/main --prices prices.csv --servers servers.csv "$@" samples.csv; }

### Bug: a second `--rules` drops every rule in the first file
    printf '%s\n' server,same db,size > pins.csv
    printf '%s\n' server,headroom web,50 > room.csv
    advise --rules pins.csv --rules room.csv

**The right answer** is to keep `db` on `large`, as `--rules pins.csv` alone does, or else to stop the
run. It's usual for the last of a repeated option to win, but here that loses rules, and rule 10 in
NOTES.md says that a slip never drops one unnoticed. Neither README.md nor `--help` warns of it.

**The program** moves the pinned server. The first file needn't even exist.

    db      large    small    60.00          0  no size is cheaper

### Bug: two stray quotes in the notes drop the rules between them
This takes a file that's typed by hand, with a quote that starts one note and another that ends a later
one. Two ditto marks are enough:

    printf '%s\n' server,same,note app,size,licensed 'db,size,"' 'web,size,"' > rules.csv
    advise --rules rules.csv

**The right answer** is to keep all three servers on `large`, or else to stop the run, as one such quote
does. Each has a row that pins it, README.md says that `note` is ignored, and rule 10 applies here too.
The file is also valid CSV for a note of two lines, so the owner may have to choose between such notes
and rule 10.

**The program** moves `web`:

    web     large    small    60.00          0  no size is cheaper

With the notes `"licensed`, `licensed` and `rack is 19"`, it moves both `db` and `web`. Ditto marks in an
extra column of the price list hide a size in the same way, and the saving is missed.

### For the owner to decide
README.md or NOTES.md allows each of these, so they aren't counted as bugs. Each was tried.
- **Should old samples get a warning?** One server's samples stopped in January, and another's went on to
  the end of the year. The first was told to shrink from `large` to `small`, and its row looked just like
  the other's. Not even the details say when a server was last sampled.
- **Should a gap at the same hours of every day get a warning?** A server with `NaN` from 09:00 to 18:00
  on each of 180 days was told to shrink on its evenings and nights alone. The summary gives no sign of it.

### What else was tried, and was right
- About 10,000 small exports with a few bytes added, changed or removed, each read from a file and from a
  pipe, and compared with a separate reader in Python. About 7,600 were refused at the right line. The rest
  gave the same details as that reader's rows did, when those were written out again.
- A build with `--no-avx512`, on those exports and on README.md's fleet. With one to four cores, both
  builds gave the same details for the fleet.
- Odd samples: lone CRs, NULs, a byte order mark or a header in the middle, huge exponents, a leap second,
  and the years 0 and 9999. Odd prices and capacities, empty lists, negative savings and wide names.
- `- -`, `/dev/stdin`, standard input that's partly read or closed, lists from pipes, and a closed output.
  A link that's repointed during a run, or a file that's rotated, stops it.
- One month of the fleet gave the same summary, in under 4 seconds, with quoted commas, spaces, exponents,
  times to the microsecond, a file for each resource, 31,000 files, or 2 million unlisted servers. The
  whole fleet took 4 seconds with 50,000 sizes, and 5 seconds and 1.3 GB from a pipe.
