# Reviews

## 2027-01-07, at d4a6024
One bug was found.

### Bug: a row of empty cells in the price list makes `same` allow the wrong sizes
A spreadsheet exports an empty row as `,,,,,`. The price list is accepted with one, and without `same`
the advice is right.

    printf '%s\n' size,cpu_cores,memory_gib,disk_mb_s,monthly_price,arch ,,,,, \
      x86.small,2,4,100,20,x86 x86.large,8,32,400,80,x86 \
      arm.small,2,4,100,15,arm arm.large,8,32,400,60,arm > prices.csv
    printf 'server,size\nweb,x86.large\n' > servers.csv
    printf 'server,same\n*,arch\n' > rules.csv
    { echo time,server,cpu_cores,memory_gib,disk_mb_s; seq -f '%.0f,web,1,2,10' 0 300 1209600; } > samples.csv
    tmp/main --prices prices.csv --servers servers.csv --rules rules.csv samples.csv

**The right answer** is `x86.small`, saving 60.00, as it is without the empty row. The rule keeps `web`
on x86, and rule 2 in NOTES.md says that a size which the rules don't allow is never advised. Refusing
the price list would also keep that rule.

**The program** moves it to arm, with exit code 0 and no warning:

    web     x86.large  arm.small   65.00          0  no size is cheaper

With `web` on `arm.large`, and the empty row moved to between the x86 and the arm sizes:
- It stays, with "no cheaper size is allowed". It should move to `arm.small`, which is allowed and saves
  45.00. That breaks rule 5.
- With two empty rows there, and `size` under `same` to pin it, it's moved to `arm.small`. It should
  stay. The details say "2 of 4 sizes allowed".

A line with nothing on it does no harm, and nor does an empty row after the last size.

### For the owner to decide
README.md or NOTES.md names each of these, so they aren't counted as bugs. Each was tried.
- **Should `--min-saving` keep a server on a size that its rules don't allow?** With `--min-saving 25`,
  such a server is moved to save 0.01. This is the open question in NOTES.md.
- **Should a list with no last line ending get a warning?** A price list cut in its last price, from
  `140.16` to `1`, moved a server from a size at 20.00 to that one, "saving" 19.00. The rules are read
  the same way: a headroom cut from `200` to `20` gave a smaller size.
- **Samples that are cut just after a line ending pass for whole.** Losing a last row of 20 GiB turned
  the advice from 32 GiB to 4 GiB.
- **A file that's edited in place during a run, and also grows, passes for one that only grew.** A peak
  of memory that was written into its first row was missed, with exit code 0.
- **The tolerance may all fall on one day.** A server that needed 6 cores for the whole of the last of
  200 days was advised 2. The only sign was 288 under OVERLOADS.

### What else was tried, and was right
- 3,000 random runs, with every line of the summary and the details compared with a separate model in
  Python. They had rules, `--min-saving`, tied prices, `NaN`s, blanks, repeats and loads up to the limit.
  Their files had columns and rows in several orders, CR LF, quotes, exponents, time zones, long cells
  and odd names. Some were piped, and some were large enough to be cut among the cores.
- The limits of the options, and slips in the lists and the rules: byte order marks, lone CRs, unclosed
  quotes, short and long rows, and spaces in a header.
- The same file twice, a link, a named pipe, an empty file, the report piped back in, a full disk, and a
  file that's cut short, replaced or added to during a run.
- README.md's fleet took 0.5 seconds and 28 MB. One month of it gave the same report when sorted by
  server, reversed, or split into 1,000 files. 100,000 servers with 10,000 rules took 3 seconds.
