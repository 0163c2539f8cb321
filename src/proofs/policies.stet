// Why taking the rows in order leaves each server with the last cells that aren't blank.
part of policies

spec fn are_winners(cells: Cells, rows: [Cells]) -> Bool {
  cells.sizes == rows.filter_map(row => row.sizes).last()
    and cells.same == rows.filter_map(row => row.same).last()
    and cells.headroom == rows.filter_map(row => row.headroom).last()
    and cells.tolerance == rows.filter_map(row => row.tolerance).last()
}

spec fn overridden(cells: Cells, later: Cells) -> Cells {
  Cells {
    sizes: later.sizes else cells.sizes,
    same: later.same else cells.same,
    headroom: later.headroom else cells.headroom,
    tolerance: later.tolerance else cells.tolerance,
  }
}

proof fn row_is_added(cells: Cells, server: Server, rules: [Rule], position: Size) {
  require position < rules.size, are_winners(cells, rows_for(server, rules[..position]))

  spec rule = rules[position]
  claim are_winners(
    if rule.server.matches(server.name) { overridden(cells, rule.cells) } else { cells },
    rows_for(server, rules[..position + 1]),
  )

  prove rules[..position + 1] == rules[..position] + [rule]
}
