#!/usr/bin/env python3
"""Writes a made-up fleet to time the tool on: a price list, servers, rules and six months of samples.

    bench/fleet.py FOLDER [SERVERS [SECONDS_BETWEEN_SAMPLES]]

The default, 1,000 servers every five minutes, is 52 million rows and 2.8 GB. The rules give every
server its own row and headroom.
"""
import datetime
import math
import multiprocessing
import os
import random
import sys

folder = sys.argv[1]
count = int(sys.argv[2]) if len(sys.argv) > 2 else 1000
step = int(sys.argv[3]) if len(sys.argv) > 3 else 300

# Each family has its GiB, MB/s and price for one core.
FAMILIES = {
    "general": (4, 36, 35), "compute": (2, 30, 31), "memory": (8, 40, 46),
    "storage": (7.625, 125, 57), "burst": (1, 22, 15), "huge": (15.25, 55, 83),
}
CORES = [1, 2, 4, 6, 8, 12, 16, 24, 32, 40, 48, 64, 72, 96, 128, 160, 192]
SIZES = [
    (f"{family}{generation}.{cores}x", cores, cores * gib, 60 + cores * disk * faster, cores * price * dearer)
    for family, (gib, disk, price) in FAMILIES.items()
    for generation, faster, dearer in [(5, 1, 1), (6, 1.25, 1.03), (7, 1.5, 1.08)]
    for cores in CORES
]

random.seed(1)
ROLES = ["web", "api", "db", "cache", "worker", "search"]
SERVERS = []
for number in range(count):
    size = random.choice([size for size in SIZES if 2 <= size[1] <= 64])
    peaks = [capacity * random.uniform(0.1, 0.85) for capacity in size[1:4]]
    name = f"{random.choice(['prod', 'prod', 'prod', 'stage'])}-{random.choice(ROLES)}-{number:04}"
    SERVERS.append((name, size[0], peaks, random.uniform(0, 2 * math.pi)))


def write_month(month):
    draw = random.Random(month).random

    def cell(load):
        return "" if draw() < 0.001 else "%.*f" % (1 + int(draw() * 3), load)

    at = datetime.datetime(2026, month, 1)
    with open(f"{folder}/2026-{month:02}.csv", "w") as file:
        file.write("time,server,cpu_cores,memory_gib,disk_mb_s\n")
        while at.month == month:
            time = at.isoformat() + "Z"
            angle = (at.hour * 60 + at.minute) / 1440 * 2 * math.pi
            for name, _, (cpu, memory, disk), phase in SERVERS:
                if draw() < 0.01:
                    continue
                busy = 0.55 + 0.35 * math.sin(angle + phase)
                spike = 1.6 if draw() < 0.002 else 1
                file.write(
                    f"{time},{name},{cell(cpu * busy * spike * (0.8 + 0.4 * draw()))},"
                    f"{cell(memory * (0.6 + 0.35 * busy + 0.05 * draw()))},"
                    f"{cell(disk * busy * spike * (0.5 + draw()))}\n"
                )
            at += datetime.timedelta(seconds=step)


if __name__ == "__main__":
    os.makedirs(folder, exist_ok=True)
    with open(f"{folder}/prices.csv", "w") as file:
        file.write("size,cpu_cores,memory_gib,disk_mb_s,monthly_price\n")
        file.writelines("%s,%g,%.3f,%.3f,%.2f\n" % size for size in SIZES)
    with open(f"{folder}/servers.csv", "w") as file:
        file.write("server,size\n")
        file.writelines(f"{name},{size}\n" for name, size, _, _ in SERVERS)
    with open(f"{folder}/rules.csv", "w") as file:
        file.write("server,headroom,sizes\n")
        for number, (name, size, _, _) in enumerate(SERVERS):
            file.write(f"{name},{number},{size.split('.')[0]}.*|general*\n")
    with multiprocessing.Pool() as pool:
        pool.map(write_month, range(3, 9), 1)
