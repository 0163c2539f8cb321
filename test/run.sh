#!/bin/sh
# Tests the built program, $PROGRAM, on real files and pipes. It runs in an empty folder.
set -eu

printf 'size,cpu_cores,memory_gib,disk_mb_s,monthly_price\ns,2,8,100,10\nl,8,32,400,40\n' > prices
printf 'server,size\nweb,l\n' > servers

# Prints this many samples, five minutes apart. Fourteen days are 4,032 of them.
samples() {
  echo time,server,cpu_cores,memory_gib,disk_mb_s
  seq 0 300 $(($1 * 300 - 1)) | sed 's/$/,web,1,2,3/'
}

advise() { "$PROGRAM" --prices prices --servers servers "$@"; }

samples 4032 | advise - > out
grep -q '^web  *l  *s  *30.00 ' out
samples 4031 | advise - > out
grep -q 'unchanged.*too little history: 13.9 days' out

# A busy day sampled every 5 minutes isn't outvoted by 13 idle ones sampled every 10 seconds.
{
  samples 288 | sed 's/,web,1,/,web,6,/'
  seq 86400 10 1209599 | sed 's/$/,web,1,2,3/'
} > thinned
advise --details thinned > out
grep -q '^web  *l  *l  *0.00  *0  s lacks cpu$' out
grep -q '^  s .* cpu  *2  no  *7.15%  *288 ' out

# Memory is NaN in four rows of every five, a minute apart.
{
  samples 0
  seq 0 60 1209599 | awk '{ print $1 ",web,1," (NR % 5 == 1 ? 2 : "NaN") ",3" }'
} > marked
advise marked > out
grep -q 'unchanged.*too little history: 2.8 days of memory' out

# A named pipe can only be opened and read once.
mkfifo pipe
samples 4032 > pipe &
advise pipe > out
grep -q '^web  *l  *s  *30.00 ' out

# Standard input may be a file, which mustn't change either. The pipe is opened after it's read.
samples 4032 > live
advise - < live > out
grep -q '^web  *l  *s  *30.00 ' out
{ samples 4031 > live; samples 1; } > pipe &
code=0
advise - pipe < live > out 2> err || code=$?
[ "$code" = 2 ]
[ ! -s out ]
grep -qx 'size-advisor: standard input: it has changed since it was read' err

# An export that's cut off gives no advice.
samples 4033 | head -c -1 > cut
code=0
cat cut | advise - > out 2> err || code=$?
[ "$code" = 2 ]
[ ! -s out ]
grep -qx 'size-advisor: -: line 4034: it has no line ending, and may have been cut off' err

# Part of a line that's added during a run is left out, and doesn't stop it.
samples 4032 > live
{ printf '1209600,web,1,15,3' >> live; samples 1; } > pipe &
advise pipe live > out
grep -q '^web  *l  *s  *30.00 ' out

samples 10 > short
code=0
advise short > /dev/full 2> err || code=$?
[ "$code" = 3 ]
grep -q 'the output is incomplete' err
