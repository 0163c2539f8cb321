// Works out each server's policy from the rows of rules that match it.
part proofs/policies

import parallel
import ./advice { Policy }
import ./catalog { PriceList, Server }
import ./patterns { NameList }
import ./rules { Cells, Rule }

pub data Applied {
  policies: List<Policy>,  // one for each server
  unused: List<Size>,      // the positions of the rules that match no server
}

// The usual policy is the one that the options give, which allows every size.
pub fn apply(rules: [Rule], servers: [Server], prices: PriceList, usual: Policy) -> Applied {
  claim result.policies.size == servers.size and every at, server in servers {
    is_policy(result.policies[at], rows_for(server, rules), server.current, prices, usual)
  }

  claim every position, rule in rules {
    result.unused.has(position) == every server in servers { not rule.server.matches(server.name) }
  }

  names = NameList(servers.map(server => server.name))
  matched = parallel.filled_by(rules.size, position => names.matching(rules[position].server))
  prove every position, rule in rules {
    matched[position].is_empty() == every server in servers { not rule.server.matches(server.name) }
  } by {
    prove if matched[position].first() is some(at) {
      matched[position].has(at) and rule.server.matches(servers[at].name)
    }
  }

  var winners = List.filled(servers.size, Cells {}), unused = List<Size>()
  for position, rule in rules {
    invariant winners.size == servers.size and every at, server in servers {
      are_winners(winners[at], rows_for(server, rules[..position]))
    }

    invariant every each in 0..rules.size {
      unused.has(each) == (each < position and matched[each].is_empty())
    }

    if matched[position].is_empty() { unused.push(position) }
    spec before = winners
    override_each(edit winners, matched[position], rule.cells)
    prove every at, server in servers {
      are_winners(winners[at], rows_for(server, rules[..position + 1]))
    } by {
      row_is_added(before[at], server, rules, position)
    }
  }

  policies =
    List.filled_by(servers.size, at => policy_of(winners[at], servers[at].current, prices, usual))
  Applied { policies, unused }
}

// Rows that don't match a server may be added, dropped or changed, and its policy stays the same.
pub proof fn other_rows_change_nothing(
  rules: [Rule],
  other_rules: [Rule],
  servers: [Server],
  at: Size,
  prices: PriceList,
  usual: Policy,
) {
  require at < servers.size, rows_for(servers[at], rules) == rows_for(servers[at], other_rules)
  claim if apply(rules, servers, prices, usual) returns first
      and apply(other_rules, servers, prices, usual) returns second {
    first.policies[at] == second.policies[at]
  }
}

spec fn rows_for(server: Server, rules: [Rule]) -> [Cells] {
  rules.filter(rule => rule.server.matches(server.name)).map(rule => rule.cells)
}

// In each column, the last cell that isn't blank wins.
spec fn is_policy(
  policy: Policy,
  rows: [Cells],
  current: Size,
  prices: PriceList,
  usual: Policy,
) -> Bool {
  sizes = rows.filter_map(row => row.sizes).last() else usual.allowed.value
  same = rows.filter_map(row => row.same).last() else []
  policy.headroom == (rows.filter_map(row => row.headroom).last() else usual.headroom)
    and policy.tolerance == (rows.filter_map(row => row.tolerance).last() else usual.tolerance)
    and policy.min_days == usual.min_days
    and policy.min_saving == usual.min_saving
    and policy.allowed.size == sizes.size
    and every at, is_matched in sizes {
      policy.allowed[at] == (is_matched and are_alike(at, current, same, prices))
    }
}

spec fn are_alike(at: Size, current: Size, same: [Size], prices: PriceList) -> Bool {
  every column in same {
    column < prices.cells.size and prices.cells[column].get(at) == prices.cells[column].get(current)
  }
}

fn override_each(edit winners: [Cells], servers: [Size], later: Cells) {
  claim every at, cells in winners {
    cells == if servers.has(at) { overridden((old winners)[at], later) } else { (old winners)[at] }
  }

  for done, server in servers {
    invariant every at, cells in winners {
      cells
        == if servers[..done].has(at) {
          overridden((old winners)[at], later)
        } else {
          (old winners)[at]
        }
    }

    edit own = winners[server]
    if later.sizes is not none { own.sizes = later.sizes }
    if later.same is not none { own.same = later.same }
    if later.headroom is not none { own.headroom = later.headroom }
    if later.tolerance is not none { own.tolerance = later.tolerance }
  }
}

fn policy_of(cells: Cells, current: Size, prices: PriceList, usual: Policy) -> Policy {
  claim every rows: [Cells] {
    if are_winners(cells, rows) { is_policy(result, rows, current, prices, usual) }
  }

  sizes = cells.sizes else usual.allowed.value
  same = cells.same else []
  allowed = List.filled_by(sizes.size, at => {
    sizes[at] and same.all(column => prices.cells[column][at] == prices.cells[column][current])
  })

  Policy {
    headroom: cells.headroom else usual.headroom,
    tolerance: cells.tolerance else usual.tolerance,
    min_days: usual.min_days,
    min_saving: usual.min_saving,
    allowed: Frozen.of(allowed),
  }
}
