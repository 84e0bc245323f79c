// Why the columns that aren't redrawn are still right.
part of picture

proof fn settled_rows_stay(grid: Grid, was: History, now: History, settled: Size) {
  require grid.shows(was, grid.width)
    and now.extends(was)
    and now.is_in_time_order()
    and settled <= grid.width
  require every index in 0..settled {
    grid.view.edge(grid.width, index + 1) <= was.end() - grid.view.stall_limit
  }

  claim grid.shows(now, settled)

  prove every row in 0..grid.view.row_count() { grid.has_row(row, now, settled) } by {
    columns.row_extends(grid.view, row, was, now)
    columns.settled_columns_stay(
      grid.view,
      grid.rows[row],
      grid.width,
      grid.view.timeline(row, was),
      grid.view.timeline(row, now),
      settled,
    )
  }
}

proof fn nothing_is_new(grid: Grid, was: History, now: History) {
  require grid.shows(was, grid.width) and now.extends(was) and now.highest() == was.highest()
  claim grid.shows(now, grid.width)

  prove every row in 0..grid.view.row_count() { grid.has_row(row, now, grid.width) } by {
    a = grid.view.timeline(row, was)
    b = grid.view.timeline(row, now)
    columns.row_extends(grid.view, row, was, now)
    timeline.order_of_arrival_is_ignored(a, a.spans(), b, b.spans())
  }
}
