// When `--min-saving` keeps a server where it is, and what the report then says.
import server/scenarios { CommandResult, run_command }
import ../main {
  Scene, family_prices, lists, mixed_fleet, mixed_summary, mixed_warnings, price_header, refusal,
  row_of,
}

fn all_day(load: Str) -> [Str; 4] { [load; 4] }

const pennies_report = """
  SERVER  CURRENT   ADVICE     SAVING  OVERLOADS  WHY
  web     m.medium  m.medium     0.00          0  c.medium saves only 10.00
  cache   m.large   m.small    105.00          0  c.small lacks memory
  tiny    c.small   c.small      0.00          0  no size is cheaper
  api     c.medium  c.medium     0.00          0  m.small lacks cpu
  new     m.medium  unchanged       -          -  too little history: 0.5 days of cpu

  Monthly cost: 370.00 now, 265.00 as advised. Saving: 105.00.

  """

test "a server isn't moved for pennies, and the other rows stay as they are" with scenarios {
  fleet: [(Str, Str, [Str])] = [
    ("web", "m.medium", all_day("3,6,50")),
    ("cache", "m.large", all_day("1,6,50")),
    ("tiny", "c.small", all_day("1,2,10")),
    ("api", "c.medium", all_day("3,6,50")),
    ("new", "m.medium", ["3,6,50", "3,6,50"]),
  ]
  scene = Scene.of(family_prices, fleet)
  scene.play(() => {
    expect run_command("{lists} --interval 6h --min-days 1 --min-saving 25 samples")
      == CommandResult { stdout: pennies_report }
  })
}

const exact_saving_report = """
  SERVER  CURRENT   ADVICE    SAVING  OVERLOADS  WHY
  web     m.medium  c.medium   10.00          0  m.small lacks cpu
  mail    m.small   m.small     0.00          0  c.small saves only 5.00

  Monthly cost: 105.00 now, 95.00 as advised. Saving: 10.00.

  """

test "a saving of exactly --min-saving is worth the move" with scenarios {
  fleet: [(Str, Str, [Str])] = [
    ("web", "m.medium", all_day("3,6,50")),
    ("mail", "m.small", all_day("1,2,10")),
  ]
  scene = Scene.of(family_prices, fleet)
  scene.play(() => {
    expect run_command("{lists} --interval 6h --min-days 1 --min-saving 10 samples")
      == CommandResult { stdout: exact_saving_report }
  })
}

const needed_moves_report = """
  SERVER  CURRENT   ADVICE     SAVING  OVERLOADS  WHY
  mem     c.medium  r.small      5.00          0  d.small lacks memory
  disk    c.medium  d.small     10.00          0  m.small lacks disk
  cpu     m.small   h.small      2.00          0  c.small lacks cpu
  grow    c.small   c.medium   -30.00          0  r.small lacks cpu
  huge    c.large   unchanged       -          -  no size fits: m.large lacks cpu

  Monthly cost: 305.00 now, 318.00 as advised. Saving: -13.00.

  """

test "--min-saving never keeps a server on a size that lacks something" with scenarios {
  fleet: [(Str, Str, [Str])] = [
    ("mem", "c.medium", all_day("1,7,50")),
    ("disk", "c.medium", all_day("1,2,180")),
    ("cpu", "m.small", all_day("1.8,2,10")),
    ("grow", "c.small", all_day("3,6,50")),
    ("huge", "c.large", all_day("9,6,50")),
  ]
  scene = Scene.of(
    "{family_prices}r.small,r,2,16,100,55\nd.small,d,2,4,400,50\nh.small,h,4,4,100,33\n",
    fleet,
  )
  scene.play(() => {
    expect run_command("{lists} --interval 6h --min-days 1 --min-saving 100 samples")
      == CommandResult { stdout: needed_moves_report }
  })
}

const retired_size_report = """
  SERVER  CURRENT   ADVICE    SAVING  OVERLOADS  WHY
  web     m.medium  c.medium   10.00          0  c.small lacks cpu, memory

  Monthly cost: 70.00 now, 60.00 as advised. Saving: 10.00.
  With every size allowed: 70.00.

  """

test "--min-saving never keeps a server on a size that its rules don't allow" with scenarios {
  scene = Scene.of(
    family_prices,
    [("web", "m.medium", all_day("3,6,50"))],
    rules: "server,sizes\n*,c.*\n",
  )
  scene.play(() => {
    expect run_command("{lists} --interval 6h --min-days 1 --min-saving 25 --rules rules samples")
      == CommandResult { stdout: retired_size_report }
  })
}

const forced_move_report = """
  SERVER  CURRENT     ADVICE      SAVING  OVERLOADS  WHY
  web     old.small   new.small     0.01          0  no size is cheaper
  app     new.medium  new.medium    0.00          0  new.small saves only 20.00
  db      new.large   new.small    60.00          0  no size is cheaper

  Monthly cost: 140.01 now, 80.00 as advised. Saving: 60.01.
  With every size allowed: 80.01.

  """

test "a server leaves a retired size for a cent, while --min-saving keeps another" with scenarios {
  idle = ["1,2,10", "1,2,10"]
  scene = Scene.of(
    "{price_header}\nnew.small,2,4,100,20\nold.small,2,4,100,20.01\n"
      + "new.medium,4,8,200,40\nnew.large,8,32,400,80\n",
    [("web", "old.small", idle), ("app", "new.medium", idle), ("db", "new.large", idle)],
    rules: "server,sizes\n*,new.*\n",
  )
  scene.play(() => {
    expect run_command("{lists} --rules rules --interval 12h --min-days 1 --min-saving 25 samples")
      == CommandResult { stdout: forced_move_report }
  })
}

const kept_details_report = """
  SERVER  CURRENT   ADVICE    SAVING  OVERLOADS  WHY
  batch   m.medium  m.medium    0.00          1  m.small saves only 35.00

  Monthly cost: 70.00 now, 70.00 as advised. Saving: 0.00.

  batch
    cpu: 4 readings over 1.0 days, peak 5 cores
    memory: 4 readings over 1.0 days, peak 6 GiB
    disk: 4 readings over 1.0 days, peak 150 MB/s
    SIZE      PRICE  RESOURCE  CAPACITY  ENOUGH    TIGHT  OVERLOADS  EXCESS  WORST DAY
    c.small   30.00  cpu              2  yes      25.00%          1       3  2026-03-01 (1 over, excess 3)
    c.small   30.00  memory           4  no      100.00%          4       8  2026-03-01 (4 over, excess 8)
    c.small   30.00  disk           100  yes      25.00%          1      50  2026-03-01 (1 over, excess 50)
    m.small   35.00  cpu              2  yes      25.00%          1       3  2026-03-01 (1 over, excess 3)
    m.small   35.00  memory           8  yes       0.00%          0       0  -
    m.small   35.00  disk           100  yes      25.00%          1      50  2026-03-01 (1 over, excess 50)
    c.medium  60.00  cpu              4  yes      25.00%          1       1  2026-03-01 (1 over, excess 1)
    c.medium  60.00  memory           8  yes       0.00%          0       0  -
    c.medium  60.00  disk           200  yes       0.00%          0       0  -
    m.medium  70.00  cpu              4  yes      25.00%          1       1  2026-03-01 (1 over, excess 1)
    m.medium  70.00  memory          16  yes       0.00%          0       0  -
    m.medium  70.00  disk           200  yes       0.00%          0       0  -

  """

test "a server that --min-saving keeps has its own size's overloads and details" with scenarios {
  scene =
    Scene.of(family_prices, [("batch", "m.medium", ["1,6,50", "1,6,50", "5,6,50", "1,6,150"])])
  scene.play(() => {
    expect run_command(
      "{lists} --interval 6h --min-days 1 --min-saving 35.01 --tolerance 25 --details samples"
    ) == CommandResult { stdout: kept_details_report }
  })
}

const large_saving_report = """
  SERVER  CURRENT  ADVICE  SAVING  OVERLOADS  WHY
  erp     huge     huge      0.00          0  big.a saves only 1,234.50
  bi      big.b    big.b     0.00          0  no size is cheaper

  Monthly cost: 7,234.50 now, 7,234.50 as advised. Saving: 0.00.

  """

test "a saving that's passed over has commas, and a size of the same price isn't one"
    with scenarios {
  fleet: [(Str, Str, [Str])] = [
    ("erp", "huge", all_day("40,200,500")),
    ("bi", "big.b", all_day("40,200,500")),
  ]
  scene = Scene.of(
    "{price_header}\nbig.a,64,256,2000,3000\nbig.b,64,256,2000,3000\nhuge,96,384,3000,4234.50\n",
    fleet,
  )
  scene.play(() => {
    expect run_command("{lists} --interval 6h --min-days 1 --min-saving 1234.51 samples")
      == CommandResult { stdout: large_saving_report }
  })
}

const kept_in_family_report = """
  SERVER  CURRENT   ADVICE    SAVING  OVERLOADS  WHY
  web     m.medium  m.medium    0.00          0  m.small lacks cpu
  db      c.large   c.large     0.00          0  c.medium lacks memory
  app     m.medium  m.medium    0.00          0  m.small saves only 35.00
  log     m.large   m.small   105.00          0  no cheaper size is allowed

  Monthly cost: 400.00 now, 295.00 as advised. Saving: 105.00.
  With every size allowed: 200.00.

  """

test "the cost with every size allowed goes by the same least saving" with scenarios {
  fleet: [(Str, Str, [Str])] = [
    ("web", "m.medium", all_day("3,6,50")),
    ("db", "c.large", all_day("3,12,50")),
    ("app", "m.medium", all_day("1,2,50")),
    ("log", "m.large", all_day("1,2,50")),
  ]
  scene = Scene.of(family_prices, fleet, rules: "server,same\n*,family\n")
  scene.play(() => {
    expect run_command("{lists} --interval 6h --min-days 1 --min-saving 40 --rules rules samples")
      == CommandResult { stdout: kept_in_family_report }
  })
}

test "--min-saving is from 0 to 1,000,000,000, in whole cents" with scenarios {
  mixed_fleet.play(() => {
    options = "{lists} --interval 24h --min-days 2"
    expect run_command("{options} --min-saving 0 samples")
      == CommandResult { stdout: mixed_summary, stderr: mixed_warnings() }
    for value in ["899.51", "899.510", "1000000000"] {
      expect row_of("idle", "{options} --min-saving {value} samples")
        == "idle large large 0.00 0 small saves only 899.50"
    }

    for value in ["-0.01", "1000000000.01"] {
      expect run_command("{options} --min-saving {value} samples")
        == refusal("--min-saving: has to be from 0 to 1,000,000,000 (see --help)")
    }

    for value in ["2.505", "1,000", "lots", "NaN", ""] {
      expect run_command("{options} --min-saving={value} samples")
        == refusal("--min-saving has to be a number with at most 2 decimal places (see --help)")
    }
  })
}
