// What `--rules` does to the advice and the report, and the slips that it catches.
import server/scenarios { CommandResult, run_command, write_file }
import ../main {
  Scene, family_prices, header, light, lists, price_header, refusal, row_of, unended,
}

const limited_report = """
  SERVER   CURRENT  ADVICE    SAVING  OVERLOADS  WHY
  web-1    m.large  m.small   105.00          0  no cheaper size is allowed
  web-2    m.large  c.small   110.00          0  no size is cheaper
  db-1     m.large  m.medium   70.00          0  m.small lacks memory
  batch-1  m.large  c.medium   80.00          0  no cheaper size is allowed
  vault    m.large  m.large     0.00          0  no cheaper size is allowed

  Monthly cost: 700.00 now, 335.00 as advised. Saving: 365.00.
  With every size allowed: 190.00.

  """

test "sizes and same limit the advice, and the report says what that costs" with scenarios {
  fleet: [(Str, Str, [Str])] = [
    ("web-1", "m.large", light),
    ("web-2", "m.large", light),
    ("db-1", "m.large", ["1,6,50", "1,6,50"]),
    ("batch-1", "m.large", light),
    ("vault", "m.large", light),
  ]
  scene = Scene.of(
    family_prices,
    fleet,
    rules: "server,same,sizes,headroom,tolerance,note\n*,family,,,,\ndb-*,,,50,,room to grow\nbatch-*,-,c.medium | c.large,,0,\nvault,size,,,,licensed\nweb-2,-,,,,\n",
  )
  scene.play(() => {
    expect run_command("{lists} --rules rules --interval 12h --min-days 1 samples")
      == CommandResult { stdout: limited_report }
  })
}

const misfit_report = """
  SERVER  CURRENT   ADVICE     SAVING  OVERLOADS  WHY
  old     c.small   m.small     -5.00          0  no cheaper size is allowed
  big     c.medium  unchanged       -          -  no allowed size fits: c.large lacks memory
  huge    c.medium  unchanged       -          -  no size fits: m.large lacks cpu
  none    m.small   unchanged       -          -  no size is allowed
  young   c.small   unchanged       -          -  too little history: 0.5 days of cpu
  tie     m.medium  n.medium     0.00          0  c.small lacks cpu
  stay    n.medium  n.medium     0.00          0  m.small lacks cpu

  Monthly cost: 355.00 now, 360.00 as advised. Saving: -5.00.
  With every size allowed: 410.00.

  """

test "the advice may be dearer, or there may be none, but it's never a size that isn't allowed"
    with scenarios {
  fleet: [(Str, Str, [Str])] = [
    ("old", "c.small", light),
    ("big", "c.medium", ["2,20,50", "2,20,50"]),
    ("huge", "c.medium", ["7,3,50", "7,3,50"]),
    ("none", "m.small", light),
    ("young", "c.small", ["1,3,50"]),
    ("tie", "m.medium", ["3,3,50", "3,3,50"]),
    ("stay", "n.medium", ["3,3,50", "3,3,50"]),
  ]
  scene = Scene.of(
    "{family_prices}n.medium,n,4,16,200,70\no.medium,o,4,16,200,70\n",
    fleet,
    rules: "server,sizes,same\n*,m.*|n.*,\nbig,*,family\nhuge,*,\nnone,c.*,family\ntie,n.*|o.*|c.small,\n",
  )
  scene.play(() => {
    expect run_command("{lists} --rules rules --interval 12h --min-days 1 samples")
      == CommandResult { stdout: misfit_report }
  })
}

const own_values_report = """
  SERVER  CURRENT  ADVICE    SAVING  OVERLOADS  WHY
  a1      m.large  c.small   110.00          1  no size is cheaper
  a2      m.large  c.medium   80.00          0  m.small lacks cpu
  a3      m.large  m.medium   70.00          0  c.medium lacks memory
  a4      m.large  m.medium   70.00          0  c.medium lacks memory
  b       m.large  c.medium   80.00          0  m.small lacks cpu

  Monthly cost: 700.00 now, 290.00 as advised. Saving: 410.00.
  With every size allowed: 290.00.

  """

test "each server has its own headroom and tolerance" with scenarios {
  fleet: [(Str, Str, [Str])] = [
    ("a1", "m.large", ["1,4,50", "3,4,50", "1,4,50", "1,4,50"]),
    ("a2", "m.large", ["1,4,50", "3,4,50", "1,4,50", "1,4,50"]),
    ("a3", "m.large", ["1,4,50", "3,4,50", "1,4,50", "1,4,50"]),
    ("a4", "m.large", ["1,4,50", "1,7,50", "1,4,50", "1,4,50"]),
    ("b", "m.large", ["1,4,50", "3,4,50", "1,4,50", "1,4,50"]),
  ]
  scene = Scene.of(
    family_prices,
    fleet,
    rules: "tolerance,server,headroom\n25,a*,\n24.99,a2,\n,a*3,101\n100,a4,15\n,a1*,\n",
  )
  scene.play(() => {
    expect run_command(
      "{lists} --rules rules --interval 6h --min-days 1 --headroom 0 --tolerance 10 samples"
    ) == CommandResult { stdout: own_values_report }
  })
}

test "a server's own headroom decides which processor readings are tight" with scenarios {
  scene = Scene.of(
    family_prices,
    [("db", "m.large", light), ("web", "m.large", light)],
    rules: "server,headroom,sizes\ndb,101,m.*\n",
  )
  scene.play(() => {
    arguments = "{lists} --rules rules --interval 12h --min-days 1 {each("samples", "samples -")}"
    expect row_of("db", arguments, header) == "db m.large m.medium 70.00 0 m.small lacks cpu, disk"
    expect row_of("web", arguments, header) == "web m.large c.small 110.00 0 no size is cheaper"
  })
}

const ruled_details_report = """
  SERVER  CURRENT  ADVICE    SAVING  OVERLOADS  WHY
  db      c.large  m.medium   50.00          0  m.small lacks memory
  web     m.small  c.small     5.00          0  no size is cheaper

  Monthly cost: 155.00 now, 100.00 as advised. Saving: 55.00.
  With every size allowed: 100.00.

  db
    rules: headroom 50%, tolerance 25.00%, 3 of 6 sizes allowed
    cpu: 4 readings over 1.0 days, peak 3 cores
    memory: 4 readings over 1.0 days, peak 6 GiB
    disk: 4 readings over 1.0 days, peak 50 MB/s
    SIZE       PRICE  RESOURCE  CAPACITY  ENOUGH   TIGHT  OVERLOADS  EXCESS  WORST DAY
    m.small    35.00  cpu              2  yes     25.00%          1       1  2026-03-01 (1 over, excess 1)
    m.small    35.00  memory           8  no      25.00%          0       0  -
    m.small    35.00  disk           100  yes      0.00%          0       0  -
    m.medium   70.00  cpu              4  yes     25.00%          0       0  -
    m.medium   70.00  memory          16  yes      0.00%          0       0  -
    m.medium   70.00  disk           200  yes      0.00%          0       0  -
    c.large   120.00  cpu              8  yes      0.00%          0       0  -
    c.large   120.00  memory          16  yes      0.00%          0       0  -
    c.large   120.00  disk           400  yes      0.00%          0       0  -

  web
    rules: headroom 20%, tolerance 0.50%, 6 of 6 sizes allowed
    cpu: 4 readings over 1.0 days, peak 1 cores
    memory: 4 readings over 1.0 days, peak 3 GiB
    disk: 4 readings over 1.0 days, peak 50 MB/s
    SIZE     PRICE  RESOURCE  CAPACITY  ENOUGH  TIGHT  OVERLOADS  EXCESS  WORST DAY
    c.small  30.00  cpu              2  yes     0.00%          0       0  -
    c.small  30.00  memory           4  yes     0.00%          0       0  -
    c.small  30.00  disk           100  yes     0.00%          0       0  -
    m.small  35.00  cpu              2  yes     0.00%          0       0  -
    m.small  35.00  memory           8  yes     0.00%          0       0  -
    m.small  35.00  disk           100  yes     0.00%          0       0  -

  """

test "the details have each server's rules, its allowed sizes and its current one" with scenarios {
  fleet: [(Str, Str, [Str])] = [
    ("db", "c.large", ["1,5,50", "3,6,50", "1,5,50", "1,5,50"]),
    ("web", "m.small", ["1,3,50", "1,3,50", "1,3,50", "1,3,50"]),
  ]
  scene = Scene.of(family_prices, fleet, rules: "server,sizes,headroom,tolerance\ndb,m.*,50,25\n")
  scene.play(() => {
    expect run_command("{lists} --rules rules --interval 6h --min-days 1 --details samples")
      == CommandResult { stdout: ruled_details_report }
  })
}

const pattern_report = """
  SERVER    CURRENT  ADVICE   SAVING  OVERLOADS  WHY
  db.1      m.large  m.large    0.00          0  no cheaper size is allowed
  dbx1      m.large  c.small  110.00          0  no size is cheaper
  old-db.1  m.large  m.large    0.00          0  no cheaper size is allowed
  DB.1      m.large  c.small  110.00          0  no size is cheaper

  Monthly cost: 560.00 now, 340.00 as advised. Saving: 220.00.
  With every size allowed: 120.00.

  """

test "a row of rules that matches no server gets a warning, and the run goes on" with scenarios {
  fleet: [(Str, Str, [Str])] = [
    ("db.1", "m.large", light),
    ("dbx1", "m.large", light),
    ("old-db.1", "m.large", light),
    ("DB.1", "m.large", light),
  ]
  scene = Scene.of(
    family_prices,
    fleet,
    rules: "server , same\n db.1 , family | cpu_cores \ndb.1.*,size\n*d*-*1,memory_gib",
  )
  scene.play(() => {
    expect run_command("{lists} --rules rules --interval 12h --min-days 1 samples")
      == CommandResult {
        stdout: pattern_report,
        stderr: unended("rules")
          + "size-advisor: rules: db.1.* matches no server in servers, on line 3\n",
      }
  })
}

const slips: List<(Text, Text)> = [
  (
    "server,headrom\ndb,50\n",
    `the column "headrom" isn't one of server, sizes, same, headroom, tolerance, note, on line 1`,
  ),
  ("server,sizes\ndb,m.*\ngone-*,m.*|r.*\n", `sizes: "r.*" matches no size, on line 3`),
  ("server,same\ndb,chip\ndb,family\n", "same: the price list has no column named chip, on line 2"),
]

test "a slip in the rules gives no advice" with scenarios {
  (text, problem) = each(slips)
  scene = Scene.of(family_prices, [("db", "m.large", light)])
  scene.play(() => {
    expect run_command("{lists} --rules rules --min-days 1 samples")
      == refusal("rules: no such file or folder")
    write_file("rules", text)
    expect run_command("{lists} --rules rules --interval 12h --min-days 1 samples")
      == refusal("rules: {problem}")
  })
}

test "same can't name a column that the price list has twice" with scenarios {
  scene = Scene.of(
    "{price_header},tag, tag\nsmall,2,4,100,20,a,a\nlarge,8,32,400,80,a,a\n",
    [("web", "large", ["1,2,10", "1,2,10"])],
    rules: "server,same\nweb,tag\n",
  )
  scene.play(() => {
    expect run_command("{lists} --rules rules --interval 12h --min-days 1 samples")
      == refusal("rules: same: the price list has two columns named tag, on line 2")
  })
}

test "a cell of the rules takes the same values as its option" with scenarios {
  set_time_limit(120s)
  column = each("headroom", "tolerance")
  scene = Scene.of(family_prices, [("db", "m.large", light)], rules: "server\n")
  scene.play(() => {
    for value in [
      "0", "-0", "-1", "+5", "007", "5.", ".5", "5.0", "0.25", "0.125", "0.500", "1.000", "100",
      "100.01", "1e2", "5%", "1_000", "1,000", "0,5", "0x10", "1000000", "1000001", "NaN",
      "99999999999999999999",
    ] {
      write_file("own", "server,{column}\ndb,\"{value}\"\n")
      by_option =
        run_command("{lists} --rules rules --{column}={value} --min-days 1 --details samples")
      by_rule = run_command("{lists} --rules own --min-days 1 --details samples")
      expect (value, by_rule.exit_code, by_rule.stdout)
        == (value, by_option.exit_code, by_option.stdout)
    }
  })
}
