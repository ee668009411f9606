// Finds runs in a row of marks, where a mark says that a reading counts toward a rule.
part proofs/runs

// "At least `needed` of `size` in a row."
pub data Window { needed: Int, size: Int } where 1 <= needed <= size

// The marks from `start` to `end`. The window was first met at `raised`, and last met at `end`.
// Runs are sought from some position on. A window that ends before it is no part of any run, but
// one that ends later may reach back over it.
pub data Run { start: Size, raised: Size, end: Size }

// Near the start of the row, a window holds only the marks that there are.
pub spec fn Window.start_for(self, end: Int) -> Int { max(end + 1 - @size, 0) }

// A window is met by the reading that completes it, and so never by an unmarked one.
pub spec fn Window.is_met_at(self, marks: [Bool], at: Int) -> Bool {
  0 <= at < marks.size
    and marks[at]
    and marks[@start_for(at)..at + 1].count(mark => mark) >= @needed
}

pub spec fn Run.includes_window(self, window: Window, at: Int) -> Bool {
  @start <= window.start_for(at) and @raised <= at <= @end
}

pub spec fn Run.is_real(self, window: Window, marks: [Bool], from: Size) -> Bool {
  @start == window.start_for(@raised)
    and from <= @raised <= @end
    and window.is_met_at(marks, @raised)
    and window.is_met_at(marks, @end)
}

// Whether the window that ends at `at` takes in the end of an earlier one that was met.
pub spec fn Window.carries_on_at(self, marks: [Bool], from: Size, at: Int) -> Bool {
  any earlier in @start_for(at)..at { earlier >= from and @is_met_at(marks, earlier) }
}

// Whether this is all of one run, and nothing of another.
pub spec fn Run.is_whole(self, window: Window, marks: [Bool], from: Size) -> Bool {
  @is_real(window, marks, from)
    and not window.carries_on_at(marks, from, @raised)
    and every at in @raised + 1..marks.size {
      if window.is_met_at(marks, at) {
        if at <= @end { window.carries_on_at(marks, from, at) } else { window.start_for(at) > @end }
      }
    }
}

pub proof fn a_full_window_has_no_gaps(window: Window, marks: [Bool], at: Int) {
  require window.needed == window.size, 0 <= at < marks.size
  claim window.is_met_at(marks, at)
    == (at + 1 >= window.size and every i in at + 1 - window.size..=at { marks[i] })
}

pub proof fn a_run_in_a_row_has_no_gaps(window: Window, marks: [Bool], from: Size, run: Run) {
  require window.needed == window.size, run.is_whole(window, marks, from)
  claim run.end + 1 - run.start >= window.size and every at in run.start..=run.end { marks[at] }

  marked_up_to(window, marks, from, run, run.end)
}

// Windows that are met and overlap make one run, so a long drift is reported once.
pub fn Window.find_runs(self, marks: [Bool], from: Size) -> List<Run> {
  claim every run in result { run.is_whole(self, marks, from) }
  claim every i in 1..result.size { result[i - 1].end < result[i].start }
  claim every at in from..marks.size {
    if @is_met_at(marks, at) {
      any run in result { run.includes_window(self, at) }
    }
  }

  positions = @met_positions(marks, from)
  var runs = List<Run>()
  for done, at in positions {
    invariant every run in runs { run.is_real(self, marks, from) }
    invariant every run in runs { done > 0 and run.end <= positions[done - 1] }
    invariant done == 0 or runs.last()?.end == positions[done - 1]
    invariant every i in 1..runs.size { runs[i - 1].end < runs[i].start }
    invariant every run in runs { not @carries_on_at(marks, from, run.raised) }
    invariant every run in runs {
      every i in 0..done {
        if positions[i] > run.raised {
          if positions[i] <= run.end {
            @carries_on_at(marks, from, positions[i])
          } else {
            @start_for(positions[i]) > run.end
          }
        }
      }
    }

    invariant every i in 0..done {
      any run in runs { run.includes_window(self, positions[i]) }
    }

    start = max(at + 1 - @size, 0)
    if runs.last() is some(latest) and start <= latest.end {
      runs[runs.size - 1].end = at
    } else {
      runs.push(Run { start, raised: at, end: at })
    }
  }

  runs
}

fn Window.met_positions(self, marks: [Bool], from: Size) -> List<Size> {
  claim every at in result { at >= from and @is_met_at(marks, at) }
  claim every at in from..marks.size {
    if @is_met_at(marks, at) { result.has(at) }
  }

  claim every j in 0..result.size {
    every i in 0..j { result[i] < result[j] }
  }

  var positions = List<Size>(), count = 0
  for at, mark in marks {
    invariant count == marks[@start_for(at - 1)..at].count(each => each)

    if mark { count += 1 }
    if at >= @size and marks[at - @size] { count -= 1 }
    if mark and count >= @needed and at >= from { positions.push(at) }
  }

  positions
}
