// The summary and the details, and the options that decide which sizes have enough.
import server/scenarios { CommandResult, run_command, write_file }
import ../main {
  Scene, lists, long_samples, mixed_fleet, mixed_summary, mixed_warnings, row_of, three_sizes,
}

test "the summary words each kind of advice" with scenarios {
  mixed_fleet.play(() => {
    expect run_command("{lists} --interval 24h --min-days 2 samples")
      == CommandResult { stdout: mixed_summary, stderr: mixed_warnings() }
  })
}

const batch_details = """
  batch
    cpu: 2 readings over 2.0 days, peak 5.25 cores
    memory: 2 readings over 2.0 days, peak 1 GiB
    disk: 2 readings over 2.0 days, peak 250 MB/s
    SIZE       PRICE  RESOURCE  CAPACITY  ENOUGH    TIGHT  OVERLOADS  EXCESS  WORST DAY
    small     300.50  cpu              2  no      100.00%          2    3.75  2026-03-02 (1 over, excess 3.25)
    small     300.50  memory           8  yes       0.00%          0       0  -
    small     300.50  disk           100  no      100.00%          1     150  2026-03-02 (1 over, excess 150)
    medium    600.00  cpu              4  no       50.00%          1    1.25  2026-03-02 (1 over, excess 1.25)
    medium    600.00  memory          16  yes       0.00%          0       0  -
    medium    600.00  disk           200  no       50.00%          1      50  2026-03-02 (1 over, excess 50)
    large   1,200.00  cpu              8  yes       0.00%          0       0  -
    large   1,200.00  memory          32  yes       0.00%          0       0  -
    large   1,200.00  disk           400  yes       0.00%          0       0  -
  """

test "the details have each smaller size's tallies" with scenarios {
  mixed_fleet.play(() => {
    output = run_command("{lists} --interval 24h --min-days 2 --details samples").stdout
    expect output.starts_with(mixed_summary)
    [_, _, _, _, batch, full, huge, _, silent] =
      output.split_text("\n\n").list() else panic("each server has a part")
    expect batch == batch_details
    expect full.contains("medium") and not full.contains("large")
    expect huge.contains("large")
    expect silent.contains("cpu: 0 readings\n") and not silent.contains("yes")
  })
}

test "--headroom, --tolerance and --min-days change the advice" with scenarios {
  mixed_fleet.play(() => {
    options = "{lists} --interval 24h --min-days 2"
    expect row_of("cache", "{options} --headroom 21 samples")
      == "cache large large 0.00 0 medium lacks memory"
    expect row_of("batch", "{options} --tolerance 50 samples")
      == "batch large medium 600.00 2 small lacks cpu, disk"
    expect row_of("cache", "{options} --tolerance 100 samples")
      == "cache large medium 600.00 0 small lacks memory"
    expect row_of("idle", "{lists} --interval 24h samples")
      == "idle large unchanged - - too little history: 2.0 days of cpu"
    expect row_of("idle", "{lists} --min-days 9223372036854775807 samples")
      == "idle large unchanged - - too little history: 0.0 days of cpu"
  })
}

test "by default one day in 200 may be tight" with scenarios {
  mixed_fleet.play(() => {
    options = "{lists} --interval 24h --min-days 2"
    busy = "{300 * 86_400},idle,2,1,1\n"
    write_file("long", long_samples(199, 1) + busy)
    expect row_of("idle", "{options} long") == "idle large small 899.50 0 no size is cheaper"
    write_file("long", long_samples(198, 1) + busy)
    expect row_of("idle", "{options} long") == "idle large medium 600.00 0 small lacks cpu"
  })
}

const borderline_samples = """
  time,server,cpu_cores,memory_gib,disk_mb_s
  2026-03-01T00:00:00Z,exact,1,1,90
  2026-03-01T00:00:00Z,over,1,1,90
  2026-03-01T00:07:12Z,exact,1,1,10
  2026-03-01T00:07:13Z,over,1,1,10
  2026-03-01T12:00:00Z,exact,1,1,10
  2026-03-01T12:00:00Z,over,1,1,10

  """

const borderline_report = """
  SERVER  CURRENT  ADVICE  SAVING  OVERLOADS  WHY
  exact   small    small     0.00          0  no size is cheaper
  over    small    medium  -35.00          0  small lacks disk

  Monthly cost: 70.00 now, 105.00 as advised. Saving: -35.00.

  exact
    cpu: 3 readings over 1.0 days, peak 1 cores
    memory: 3 readings over 1.0 days, peak 1 GiB
    disk: 3 readings over 1.0 days, peak 90 MB/s
    SIZE   PRICE  RESOURCE  CAPACITY  ENOUGH  TIGHT  OVERLOADS  EXCESS  WORST DAY
    small  35.00  cpu              2  yes     0.00%          0       0  -
    small  35.00  memory           4  yes     0.00%          0       0  -
    small  35.00  disk           100  yes     0.50%          0       0  -

  over
    cpu: 3 readings over 1.0 days, peak 1 cores
    memory: 3 readings over 1.0 days, peak 1 GiB
    disk: 3 readings over 1.0 days, peak 90 MB/s
    SIZE    PRICE  RESOURCE  CAPACITY  ENOUGH  TIGHT  OVERLOADS  EXCESS  WORST DAY
    small   35.00  cpu              2  yes     0.00%          0       0  -
    small   35.00  memory           4  yes     0.00%          0       0  -
    small   35.00  disk           100  no      0.51%          0       0  -
    medium  70.00  cpu              4  yes     0.00%          0       0  -
    medium  70.00  memory           8  yes     0.00%          0       0  -
    medium  70.00  disk           200  yes     0.00%          0       0  -

  """

test "exactly the tolerance is enough, and a second more isn't" with scenarios {
  scene = Scene {
    prices: three_sizes,
    servers: "server,size\nexact,small\nover,small\n",
    samples: borderline_samples,
  }

  scene.play(() => {
    expect run_command("{lists} --interval 12h --min-days 1 --details samples")
      == CommandResult { stdout: borderline_report }
  })
}

const brief_samples = """
  time,server,cpu_cores,memory_gib,disk_mb_s
  2026-03-01T00:00:00Z,web,0.5,1,10
  2026-03-01T00:00:00Z,db,0.5,1,10
  2026-03-01T11:54:59Z,db,0.5,5,10
  2026-03-01T11:55:00Z,db,0.5,1,10
  2026-03-01T11:55:00Z,web,3,1,10
  2026-03-01T11:56:00Z,web,3,1,10
  2026-03-01T11:57:00Z,web,3,1,10
  2026-03-01T11:58:00Z,web,3,1,10
  2026-03-01T11:59:00Z,web,3,1,10
  2026-03-01T12:00:00Z,web,0.5,1,10
  2026-03-01T12:00:00Z,db,0.5,1,10

  """

const brief_report = """
  SERVER  CURRENT  ADVICE  SAVING  OVERLOADS  WHY
  web     medium   small    35.00          5  no size is cheaper
  db      medium   medium    0.00          0  small lacks memory

  Monthly cost: 140.00 now, 105.00 as advised. Saving: 35.00.

  web
    cpu: 7 readings over 1.0 days, peak 3 cores
    memory: 7 readings over 1.0 days, peak 1 GiB
    disk: 7 readings over 1.0 days, peak 10 MB/s
    SIZE    PRICE  RESOURCE  CAPACITY  ENOUGH  TIGHT  OVERLOADS  EXCESS  WORST DAY
    small   35.00  cpu              2  yes     0.35%          5       5  2026-03-01 (5 over, excess 5)
    small   35.00  memory           4  yes     0.00%          0       0  -
    small   35.00  disk           100  yes     0.00%          0       0  -
    medium  70.00  cpu              4  yes     0.00%          0       0  -
    medium  70.00  memory           8  yes     0.00%          0       0  -
    medium  70.00  disk           200  yes     0.00%          0       0  -

  db
    cpu: 4 readings over 1.0 days, peak 0.5 cores
    memory: 4 readings over 1.0 days, peak 5 GiB
    disk: 4 readings over 1.0 days, peak 10 MB/s
    SIZE    PRICE  RESOURCE  CAPACITY  ENOUGH  TIGHT  OVERLOADS  EXCESS  WORST DAY
    small   35.00  cpu              2  yes     0.00%          0       0  -
    small   35.00  memory           4  no      0.01%          1       1  2026-03-01 (1 over, excess 1)
    small   35.00  disk           100  yes     0.00%          0       0  -
    medium  70.00  cpu              4  yes     0.00%          0       0  -
    medium  70.00  memory           8  yes     0.00%          0       0  -
    medium  70.00  disk           200  yes     0.00%          0       0  -

  """

test "a brief peak is tolerated for its time, unless it's of memory" with scenarios {
  scene = Scene {
    prices: three_sizes,
    servers: "server,size\nweb,medium\ndb,medium\n",
    samples: brief_samples,
  }

  scene.play(() => {
    expect run_command("{lists} --interval 12h --min-days 1 --details samples")
      == CommandResult { stdout: brief_report }
  })
}
