// Why the columns that aren't redrawn are still right.
part of picture

proof fn other_rows_stay(grid: Grid, was: History, now: History, stale: Range) {
  require grid.shows(was, no_columns) and now.is_in_time_order()
  require grid.view.can_only_change(grid.width, stale, was, now)
  claim grid.shows(now, stale)

  prove every row in 0..grid.view.row_count() { grid.has_row(row, now, stale) } by {
    columns.row_extends(grid.view, row, was, now)
    columns.other_columns_stay(
      grid.view,
      grid.rows[row].columns(),
      grid.width,
      grid.view.timeline(row, was),
      grid.view.timeline(row, now),
      stale,
    )
  }
}

proof fn nothing_is_new(grid: Grid, was: History, now: History) {
  require grid.shows(was, no_columns) and now.extends(was) and now.highest() == was.highest()
  claim grid.shows(now, no_columns)

  prove every row in 0..grid.view.row_count() { grid.has_row(row, now, no_columns) } by {
    a = grid.view.timeline(row, was)
    b = grid.view.timeline(row, now)
    columns.row_extends(grid.view, row, was, now)
    timeline.order_of_arrival_is_ignored(a, a.spans(), b, b.spans())
  }
}
