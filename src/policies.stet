// Works out each server's policy from the rows of rules that match it.
import parallel
import ./advice { Policy }
import ./catalog { Column, Server }
import ./patterns { NameList }
import ./rules { Cells, Rule }

pub data Applied {
  policies: List<Policy>,  // one for each server
  unused: List<Size>,      // the positions of the rules that match no server
}

// The usual policy is the one that the options give, which allows every size.
pub fn apply(rules: [Rule], servers: [Server], columns: [Column], usual: Policy) -> Applied {
  names = NameList(servers.map(server => server.name))
  matched = parallel.filled_by(rules.size, position => names.matching(rules[position].server))
  var winners = List.filled(servers.size, Cells {}), unused = List<Size>()
  for position, rule in rules {
    if matched[position].is_empty() { unused.push(position) }
    for at in matched[position] { override(edit winners[at], rule.cells) }
  }

  policies =
    List.filled_by(servers.size, at => policy_of(winners[at], servers[at].current, columns, usual))
  Applied { policies, unused }
}

fn override(edit cells: Cells, later: Cells) {
  if later.sizes is not none { cells.sizes = later.sizes }
  if later.same is not none { cells.same = later.same }
  if later.headroom is not none { cells.headroom = later.headroom }
  if later.tolerance is not none { cells.tolerance = later.tolerance }
}

fn policy_of(cells: Cells, current: Size, columns: [Column], usual: Policy) -> Policy {
  var allowed = copy (cells.sizes else usual.allowed.value)
  for position in cells.same else [] {
    texts = columns[position].cells
    for at in 0..allowed.size {
      if texts[at] != texts[current] { allowed[at] = false }
    }
  }

  Policy {
    headroom: cells.headroom else usual.headroom,
    tolerance: cells.tolerance else usual.tolerance,
    min_days: usual.min_days,
    allowed: Frozen.of(allowed),
  }
}
