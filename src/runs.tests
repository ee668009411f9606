// Returns each run's start, the position that raised it and its end. An x is a mark.
fn runs_in(row: Str, needed: Int, size: Int, from: Size = 0) -> List<(Int, Int, Int)> {
  Window { needed, size }.find_runs(row.bytes.map(byte => byte == 'x'), from)
    .map(run => (run.start, run.raised, run.end))
}

test "a run is raised by the mark that completes it, and lasts as long as the marks do" {
  expect runs_in("xx.xx", 3, 3).is_empty()
  expect runs_in(".xxxxx.xxx", 3, 3) == [(1, 3, 5), (7, 9, 9)]
}

test "two of three allows one gap, but not two" {
  expect runs_in("x..x..x", 2, 3).is_empty()
  expect runs_in("x.x.x..xx", 2, 3) == [(0, 2, 4), (6, 8, 8)]
}

test "a window is met as soon as it has enough marks, even before it's full" {
  expect runs_in("xx", 2, 3) == [(0, 1, 1)]
  expect runs_in("x....x", 2, Int.max_value()) == [(0, 5, 5)]
}

test "a window of one makes a run of each mark" {
  expect runs_in("xx.x", 1, 1) == [(0, 0, 0), (1, 1, 1), (3, 3, 3)]
  expect runs_in("", 1, 1).is_empty()
}

test "a run is raised no earlier than it's sought from, but its window reaches back" {
  expect runs_in(".xxxxx.", 3, 3, from: 3) == [(1, 3, 5)]
  expect runs_in(".xxxxx.", 3, 3, from: 5) == [(3, 5, 5)]
  expect runs_in(".xxxxx.", 3, 3, from: each(6, 7)).is_empty()
  expect runs_in("xx.x", 2, 3, from: 2) == [(1, 3, 3)]
}
