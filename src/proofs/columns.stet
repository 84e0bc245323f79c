// Lemmas about the time that a column covers.
part of columns

proof fn all_known(line: Timeline, from: Time, to: Time, first: Number, last: Number) {
  require line.history.is_in_time_order() and line.is_followed_between(first, last)
  require line.history.time(first) <= from <= to <= line.history.time(last)
  claim known_time(line.spans(), from, to) >= to - from
  decreases to

  if from < to {
    all_known(line, from, to - 1, first, last)
    known_time_splits(line.spans(), from, to - 1, to)
    timeline.spans_cover_the_rest(line, line.spans(), first, last, to - 1)
    prove known_time(line.spans(), to - 1, to) >= 1
  }
}
