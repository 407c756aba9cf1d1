// Times the report on long made-up watches. This needs a quiet machine:
// stet build slow/reports.stet -o tmp/reports && tmp/reports
import /src/report
import /test/long_watches { Shape, gap }

fn time_report(shape: Shape, length: Duration) -> Duration {
  recording = long_watches.record(shape, length / gap / shape.window)
  start = Clock.monotonic()
  text = report.write(100, recording, :finished, false)
  time = Clock.monotonic() - start
  Console.print(
    "{time.ms()} ms for {length}, in windows of {gap * shape.window}: {text.lines().last() else ""}"
  )
  time
}

fn main() -> u8 {
  pools = Shape { life: 1500 }
  slow_turns = Shape { workers: 8, turn: 1000, window: 10m / gap }
  are_met = [
    time_report(pools, 1h) < 2s,
    time_report(pools, 4h) < 10s,
    time_report(slow_turns, 30m) < 2s,
  ]

  if are_met.has(false) { 1 } else { 0 }
}
