#!/usr/bin/env python3
"""Compares the built program's vector code with plain loops, on three months of untidy samples."""
import datetime
import math
import os
import random
import subprocess
from fractions import Fraction

random.seed(1)
START = 1_772_323_200
RESOURCES = ["cpu", "memory", "disk"]
HEADER = "time,server,cpu_cores,memory_gib,disk_mb_s\n"

# Each size has its capacities, in thousandths, and its price.
SIZES = {
    "tiny": ([1000, 2000, 50_000], 9),
    "fast": ([8000, 4000, 100_000], 30),
    "roomy": ([2000, 16_000, 200_000], 35),
    "large": ([8000, 32_000, 400_000], 120),
}


def utc(seconds):
    return datetime.datetime.fromtimestamp(seconds, datetime.timezone.utc)


def record(name, days, lines):
    """Adds a server's rows to lines, and returns each resource's loads by time, with None for NaN."""
    loads = [{}, {}, {}]
    scales = [random.choice([0.05, 0.2, 0.45]) * top for top in SIZES["large"][0]]
    # Older samples have been thinned out, and the latest come at uneven times.
    end = START + days * 86_400
    latest = sorted(random.sample(range(end - 3 * 86_400, end), 8000))
    for at in [*range(START, end - 3 * 86_400, 300), *latest]:
        # A sample may be lost or repeated, and so may each of its cells.
        for _ in range(random.choices([0, 1, 2], [3, 95, 2])[0]):
            cells = [random.choice([str(at), utc(at).isoformat()]), name]
            for series, scale in zip(loads, scales):
                if random.random() < 0.02:
                    cells.append("")
                    continue
                if random.random() < 0.02:
                    series.setdefault(at, None)
                    cells.append("NaN")
                    continue
                load = int(random.random() * scale * (2 if random.random() < 0.008 else 1))
                series[at] = max(series.get(at) or 0, load)
                cells.append(f"{load}e-3" if random.random() < 0.01 else f"{load / 1000}")
            lines.append(",".join(cells) + "\n")
    return loads


def spans(series):
    """Returns the seconds that each reading stands for, by its time."""
    times = sorted(series)
    pairs = zip(times, times[1:] + [math.inf])
    return {at: min(later - at, 300) for at, later in pairs if series[at] is not None}


def tally(series, capacity):
    """Returns the tight share of the time, the overloads, the excess and the worst day."""
    seconds = spans(series)
    tight, overloaded, by_day = 0, 0, {}
    for at in seconds:
        load = series[at]
        tight += seconds[at] * (load * 120 > capacity * 100)
        if load > capacity:
            overloaded += 1
            by_day[at // 86_400] = by_day.get(at // 86_400, 0) + load - capacity
    worst = str(utc(max(sorted(by_day), key=by_day.get) * 86_400).date()) if by_day else "-"
    return Fraction(tight, sum(seconds.values())), overloaded, sum(by_day.values()), worst


lines = []
fleet = {f"s{n}": record(f"s{n}", 14 if n == 0 else 90, lines) for n in range(12)}
random.shuffle(lines)
with open("prices", "w") as file:
    file.write("size,cpu_cores,memory_gib,disk_mb_s,monthly_price\n")
    for size, ((cpu, memory, disk), price) in SIZES.items():
        file.write(f"{size},{cpu / 1000},{memory / 1000},{disk / 1000},{price}\n")
with open("servers", "w") as file:
    file.write("server,size\n" + "".join(f"{name},large\n" for name in fleet))

command = [os.environ["PROGRAM"], "--prices", "prices", "--servers", "servers", "--details", "-"]
output = subprocess.check_output(command, input=HEADER + "".join(lines), text=True)


# Files that are in order of time are tallied as they're read, and have to give the same report.
def seconds(line):
    time = line.split(",")[0]
    return int(time) if time.isdigit() else datetime.datetime.fromisoformat(time).timestamp()


lines.sort(key=seconds)
for name, part in ("early", lines[:100_000]), ("late", lines[100_000:]):
    with open(name, "w") as file:
        file.write(HEADER + "".join(part))
assert subprocess.check_output(command[:-1] + ["late", "early"], text=True) == output

summary, _, *details = output.replace(",", "").split("\n\n")
assert len(details) == len(fleet) == len(summary.splitlines()) - 1

for (name, loads), row, detail in zip(fleet.items(), summary.splitlines()[1:], details):
    shown = {(cells[0], cells[2]): cells[5:9] for cells in map(str.split, detail.splitlines()[5:])}
    suitable = []
    for size, (capacities, _) in SIZES.items():
        fits = all(sum(spans(series).values()) >= 14 * 86_400 for series in loads)
        for resource, series, capacity in zip(RESOURCES, loads, capacities):
            share, *rest = tally(series, capacity)
            expected = (f"{math.ceil(share * 10_000) / 100:.2f}%", *rest)
            tight, overloaded, excess, worst = shown[size, resource]
            actual = (tight, int(overloaded), Fraction(excess) * 1000, worst)
            assert actual == expected, (name, size, resource, actual, expected)
            fits &= share * 200 <= (0 if resource == "memory" else 1)
        if fits:
            suitable.append(size)
    assert row.split()[:3] == [name, "large", (suitable + ["unchanged"])[0]], row
