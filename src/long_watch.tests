// A test fails if it takes too many steps, on any machine. These watches are long enough for
// that to happen if the report's work grows with the square of the watch or of the window.
import ./report
import /test/long_watches { Shape }

fn last_line(shape: Shape, windows: Size) -> Text {
  report.write(100, long_watches.record(shape, windows), :finished, false).lines().last() else ""
}

// Small windows keep the work that has to be done small.
const pairs = Shape { workers: 2, life: 320, window: 40 }

test "a long watch of pools that keep being replaced is reported in time" {
  expect last_line(pairs, 16_000) == "In all, at least 1 of 4,000 threads can go."
}

test "slow turns in a long window are reported in time" {
  expect last_line(Shape { workers: 8, turn: 1000, window: 300_000 }, 1)
    == "In all, at least 7 of 8 threads can go."
}

test "so is one whose workers are replaced one at a time, which chains them all together" {
  expect last_line(Shape { ..pairs, life: 640, is_staggered: true }, 32_000)
    == "In all, at least 1 of 4,001 threads can go."
}

test "so is one with a thread that outlives the pools, in them or beside them" {
  shape = each(Shape { ..pairs, first_stays: true }, Shape { ..pairs, has_bystander: true })
  expect last_line(shape, 16_000).starts_with("In all, at least 1 of ")
}

test "so is one whose rivals never make a group, though one thread is a rival of all" {
  expect last_line(Shape { ..pairs, first_stays: true, is_light: true }, 32_000)
    == "In all, at least 1 of 4,001 threads can go."
}

test "so are quick turns in a long window" {
  expect last_line(Shape { workers: 2, window: 500_000 }, 1)
    == "In all, at least 1 of 2 threads can go."
}
