#!/bin/sh
# Prints 60 days of made-up samples, five minutes apart, from March 1, 2026.
set -e

awk 'BEGIN {
  print "time,server,cpu_cores,memory_gib,disk_mb_s"
  for (n = 0; n < 60 * 288; n++) {
    at = 1772323200 + n * 300
    day = int(n / 288)
    busy = (n % 288) * (288 - n % 288) / (144 * 144)  # 0 at midnight, and 1 at noon
    row = "%d,%s,%.2f,%.2f,%.1f\n"
    printf row, at, "web", 0.2 + busy + (day == 12 && busy > 0.99 ? 1.5 : 0), 3 + 2 * busy, 20 * busy
    printf row, at, "cache", 0.3, 9 + day / 20, 2
    printf row, at, "reports", 0.5, 2, (day % 30 == 29 ? 100 + 150 * busy : 10)
    printf row, at, "search", busy, 6 + 1.5 * busy, 40
    if (day >= 55) printf row, at, "new", 0.1, 1, 1
  }
}'
