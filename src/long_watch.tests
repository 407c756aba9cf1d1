// A test fails if it takes too many steps, on any machine. These watches are long enough for
// that to happen if the report's work grows with the square of the watch or of the window.
import ./report
import /test/long_watches { Shape }

fn last_line(shape: Shape, windows: Size) -> Text {
  report.write(100, long_watches.record(shape, windows), :finished, false).lines().last() else ""
}

// Small windows keep the work that has to be done small.
const pairs = Shape { workers: 2, life: 320, window: 40 }

test "a long watch of pools that keep being replaced is reported in time" {
  expect last_line(pairs, 16_000) == "In all, at least 1 of 4,000 threads can go."
}

test "slow turns in a long window are reported in time" {
  expect last_line(Shape { workers: 8, turn: 1000, window: 300_000 }, 1)
    == "In all, at least 7 of 8 threads can go."
}
