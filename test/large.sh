#!/bin/sh
# Pipes six months of samples for 200 servers, ten million rows, through the built program. One
# reading of memory, in the very last row, has to change the advice.
set -eu

printf 'size,cpu_cores,memory_gib,disk_mb_s,monthly_price\ns,2,8,100,10\nl,8,32,400,40\n' > prices
{ echo server,size; seq 200 | sed 's/.*/web&,l/'; } > servers

awk 'BEGIN {
  print "time,server,cpu_cores,memory_gib,disk_mb_s"
  for (at = 0; at < 180 * 86400; at += 300)
    for (n = 1; n <= 200; n++) printf "%d,web%d,1.25,2.5,3\n", at, n
  print "1,web200,1,6.667,3"
}' | tee samples | "$PROGRAM" --prices prices --servers servers --details - > out

# A file is tallied as it's read, and then read again for the server with the late row.
"$PROGRAM" --prices prices --servers servers --details samples | cmp - out

grep -q '^web200  *l  *l  *0.00  *0  s lacks memory$' out
grep -qx 'Monthly cost: 8,000.00 now, 2,030.00 as advised. Saving: 5,970.00.' out
[ "$(grep -c 'cpu: 51,840 readings over 180.0 days' out)" = 199 ]

# Every server has its own row and headroom. A load of 1.25 leaves two cores up to 60%.
{ echo server,headroom; seq 200 | sed 's/.*/web&,&/'; } > rules
"$PROGRAM" --prices prices --servers servers --rules rules --details samples > out
cat samples | "$PROGRAM" --prices prices --servers servers --rules rules --details - | cmp - out
grep -q '^web60  *l  *s ' out
grep -q '^web61  *l  *l  *0.00  *0  s lacks cpu$' out
grep -qx 'Monthly cost: 8,000.00 now, 6,200.00 as advised. Saving: 1,800.00.' out

# Each of the 60 moves saves 30.00, which is a cent too little.
"$PROGRAM" --prices prices --servers servers --rules rules --min-saving 30.01 samples > out
[ "$(grep -c ' l  *l  *0.00  *0  s saves only 30.00$' out)" = 60 ]
grep -qx 'Monthly cost: 8,000.00 now, 8,000.00 as advised. Saving: 0.00.' out
grep -qx 'With every size allowed: 8,000.00.' out

# Two servers' memory stops early, in different cores' segments, and a third's exactly 14 days before
# the end. NaNs follow, which aren't readings.
awk -F, -v OFS=, '
  $2 == "web9" && $1 > 20 * 86400 || $2 == "web7" && $1 > 100 * 86400 { $4 = "NaN" }
  $2 == "web8" && $1 > 166 * 86400 - 300 { $4 = "NaN" }
  { print }
' samples > stopped
"$PROGRAM" --prices prices --servers servers stopped > out 2> err
printf 'size-advisor: %s has no reading of memory after %s, more than 14 days before the latest of any server\n' \
  web7 1970-04-11 web9 1970-01-21 | cmp - err
rm stopped

# A bad row in the last core's segment leaves no advice at all.
echo '15552000,web1,1,lots,3' >> samples
code=0
"$PROGRAM" --prices prices --servers servers samples > out 2> err || code=$?
[ "$code" = 2 ]
[ ! -s out ]
grep -q 'line 10368003: memory_gib has to be' err
