// The induction behind `a_run_in_a_row_has_no_gaps`.
part of runs

proof fn marked_up_to(window: Window, marks: [Bool], from: Size, run: Run, at: Int) {
  require window.needed == window.size, run.is_whole(window, marks, from)
  require run.raised <= at <= run.end, window.is_met_at(marks, at)
  claim every i in run.start..=at { marks[i] }
  decreases at

  // The window that ends here is full, and reaches back to one that was met earlier.
  a_full_window_has_no_gaps(window, marks, at)
  prove every earlier in run.raised..at {
    if window.is_met_at(marks, earlier) {
      every i in run.start..=earlier { marks[i] }
    }
  } by {
    marked_up_to(window, marks, from, run, earlier)
  }
}
