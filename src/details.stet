// Writes each server's table of tallies. A fleet's tables run to tens of megabytes, so the cells
// that all servers share are worded once, and those that a rung's sizes share once for each server.
import printf
import time
import unicode
import ./advice { Policy }
import ./amounts { Resource }
import ./catalog { Machine, Price }
import ./fleet { Outcome }
import ./ladder { Ladder, Ladders }
import ./report

// The widths of the columns that need padding. Each starts as its title's.
type Widths {
  name: Int = "SIZE".size,
  price: Int = "PRICE".size,
  capacity: Int = "CAPACITY".size,
  tight: Int = "TIGHT".size,
  overloads: Int = "OVERLOADS".size,
  excess: Int = "EXCESS".size,
}

type Entry {
  position: Size,  // in the price list
  price: Price,
  price_text: Text,
  name: Text,
  name_width: Int,
  capacity_width: Int,  // the widest of the three
}

// The sizes in order of price.
pub type Sheet {
  machines: [Machine],
  ladders: read Ladders,
  entries: List<Entry>,
  shows_rules: Bool,
}

pub fn Sheet.of(machines: [Machine], ladders: Ladders, shows_rules: Bool) -> Sheet {
  var entries = List<Entry>()
  for position in List.filled_by(machines.size, at => at).sorted_by(at => machines[at].price) {
    machine = machines[position]

    // A table of one cell has the name as any table would show it.
    name = unicode.format_table([[machine.name]], []).trim_suffix("\n")
    (name_width, price_text) = (unicode.display_width(name), report.money(machine.price))
    capacity_width =
      max(amount_width(machine.cpu), max(amount_width(machine.memory), amount_width(machine.disk)))
    entries.push(Entry {
      position,
      price: machine.price,
      price_text,
      name,
      name_width,
      capacity_width,
    })
  }

  Sheet { machines, ladders, entries, shows_rules }
}

// The table has the current size, and the allowed ones up to the dearer of the current and the
// advised one, or all that are allowed if nothing fits.
fn Sheet.entries_for(self, outcome: Outcome) -> List<read Entry> {
  ceiling = max(@machines[outcome.server.current].price, @machines[outcome.size_after()].price)
  var shown = List<read Entry>()
  for entry in @entries {
    if entry.price > ceiling and outcome.advice.verdict is not :nothing_fits(_) { break }
    if outcome.policy.allowed[entry.position] or entry.position == outcome.server.current {
      shown.push(entry)
    }
  }

  shown
}

// The tables of this many servers are written at once. That's several for each core, and yet a long
// price list's tables don't take much memory.
const tables_at_once = 32

// Prints each server's table, in order. They're written on all cores, into buffers that are used
// again.
pub fn Sheet.print_all<E>(self, outcomes: [Outcome], print: fn([u8]) fails E) {
  var tables = List.filled(tables_at_once, List<u8>())
  for group in outcomes.chunks(tables_at_once) {
    tables[..group.size].parallel_each((at, edit text) => {
      text.clear()
      @write(group[at], edit text)
    })

    for text in tables[..group.size] { print(text) }
  }
}

// Adds one server's tallies.
fn Sheet.write(self, outcome: Outcome, edit out: List<u8>) {
  out.extend("\n{printf.replace_control_chars(outcome.server.name)}\n")
  if @shows_rules { write_rules(outcome.policy, edit out) }
  write_usage(outcome, edit out)
  shown = @entries_for(outcome)
  widths = @widths_for(outcome, shown)
  out.extend("  {"SIZE".pad_end(widths.name)}  {"PRICE".pad_start(widths.price)}  RESOURCE")
  out.extend("  {"CAPACITY".pad_start(widths.capacity)}  ENOUGH  {"TIGHT".pad_start(widths.tight)}")
  out.extend("  {"OVERLOADS".pad_start(widths.overloads)}  {"EXCESS".pad_start(widths.excess)}")
  out.extend("  WORST DAY\n")

  // A line's head is the same for each resource, and its tail for each size on the same rung.
  var head = List<u8>(), tails = List<u8>()
  var tail_ranges = @ladders.map(ladder => List.filled(ladder.capacities.size, (0, 0)))
  for entry in shown {
    head.clear()
    head.extend("  ")
    head.extend(entry.name)
    pad(edit head, widths.name - entry.name_width + 2 + widths.price - entry.price_text.size)
    head.extend(entry.price_text)
    for column, resource in Resource.all {
      edit range = tail_ranges[column][@ladders[column].rungs[entry.position]]
      if range.1 == 0 {
        range.0 = tails.size
        write_tail(outcome, entry.position, resource, @ladders[column], widths, edit tails)
        range.1 = tails.size
      }

      out.extend(head)
      out.extend(tails[range.0..range.1])
    }
  }
}

fn write_rules(policy: Policy, edit out: List<u8>) {
  allowed = policy.allowed.count(is_allowed => is_allowed)
  out.extend(
    "  rules: headroom {policy.headroom.with_commas()}%, tolerance {policy.tolerance.text()}%,"
  )
  out.extend(" {allowed.with_commas()} of {policy.allowed.size.with_commas()} sizes allowed\n")
}

fn write_usage(outcome: Outcome, edit out: List<u8>) {
  for resource in Resource.all {
    series = outcome.history.series(resource)
    out.extend("  {resource.name}: {series.readings.with_noun("reading", "readings")}")
    if series.readings > 0 {
      out.extend(" over {report.days(series.monitored)} days, peak ")
      write_amount(series.peak, edit out)
      out.extend(" {resource.unit}")
    }

    out.push('\n')
  }
}

fn Sheet.widths_for(self, outcome: Outcome, shown: [read Entry]) -> Widths {
  var widths = Widths {}
  for entry in shown {
    widths.name = max(widths.name, entry.name_width)
    widths.price = max(widths.price, entry.price_text.size)
    widths.capacity = max(widths.capacity, entry.capacity_width)
  }

  for column, resource in Resource.all {
    series = outcome.history.series(resource)
    for entry in shown {
      rung = @ladders[column].rungs[entry.position]
      widths.tight = max(widths.tight, share_width(series.tight_share(rung)))
      widths.overloads = max(widths.overloads, count_width(series.overloaded_on(rung)))
      widths.excess = max(widths.excess, amount_width(series.excesses.get(rung)?.total else 0))
    }
  }

  widths
}

fn write_tail(
  outcome: Outcome,
  position: Size,
  resource: Resource,
  ladder: Ladder,
  widths: Widths,
  edit out: List<u8>,
) {
  (series, rung) = (outcome.history.series(resource), ladder.rungs[position])
  excess = series.excesses.get(rung)
  enough: Str = if outcome.advice.verdict is :too_little_history(_) {
    "?"
  } else if outcome.advice.trials[position].has_enough(resource) {
    "yes"
  } else {
    "no"
  }

  write_word(resource.name, "RESOURCE".size, edit out)
  write_amount_cell(ladder.capacities[rung], widths.capacity, edit out)
  write_word(enough, "ENOUGH".size, edit out)
  write_share_cell(series.tight_share(rung), widths.tight, edit out)
  write_count_cell(series.overloaded_on(rung), widths.overloads, edit out)
  write_amount_cell(excess?.total else 0, widths.excess, edit out)
  worst = excess?.worst_day else return out.extend("  -\n")
  out.extend("  {time.Date.from_day_number(worst.day)} (")
  write_count(worst.overloaded, edit out)
  out.extend(" over, excess ")
  write_amount(worst.excess, edit out)
  out.extend(")\n")
}

inline fn pad(edit out: List<u8>, spaces: Int) { out.grow_by(spaces, ' ') }

inline fn write_word(word: Str, width: Int, edit out: List<u8>) {
  out.extend("  ")
  out.extend(word)
  pad(edit out, width - word.size)
}

fn write_count_cell(count: Int, width: Int, edit out: List<u8>) {
  pad(edit out, 2 + width - count_width(count))
  write_count(count, edit out)
}

fn write_amount_cell(thousandths: Int, width: Int, edit out: List<u8>) {
  pad(edit out, 2 + width - amount_width(thousandths))
  write_amount(thousandths, edit out)
}

// Writes a percentage such as 7.10%, or a dash for none.
fn write_share_cell(share: Int?, width: Int, edit out: List<u8>) {
  pad(edit out, 2 + width - share_width(share))
  hundredths = share else return out.push('-')
  write_count(hundredths / 100, edit out)
  out.extend(marked_digits('.', hundredths % 100 * 10)[..3])
  out.push('%')
}

// Writes a number such as 1,200.
fn write_count(count: Int, edit out: List<u8>) {
  if count < 1000 { return out.extend_number(count, 10) }

  write_count(count / 1000, edit out)
  out.extend(marked_digits(',', count % 1000))
}

// Writes a number such as 1,200.5.
fn write_amount(thousandths: Int, edit out: List<u8>) {
  write_count(thousandths / 1000, edit out)
  out.extend(marked_digits('.', thousandths % 1000)[..fraction_width(thousandths)])
}

inline fn marked_digits(mark: u8, n: Int) -> [u8; 4] {
  [mark, u8('0' + n / 100), u8('0' + n / 10 % 10), u8('0' + n % 10)]
}

inline fn count_width(count: Int) -> Int {
  more_digits = max(count, 1).ilog10()
  1 + more_digits + more_digits / 3
}

inline fn share_width(share: Int?) -> Int {
  if share is some(hundredths) { count_width(hundredths / 100) + ".00%".size } else { 1 }
}

inline fn amount_width(thousandths: Int) -> Int {
  count_width(thousandths / 1000) + fraction_width(thousandths)
}

// It includes the point, and no trailing zeros.
inline fn fraction_width(thousandths: Int) -> Int {
  if thousandths % 10 != 0 { return 4 }
  if thousandths % 100 != 0 { return 3 }
  if thousandths % 1000 != 0 { 2 } else { 0 }
}
