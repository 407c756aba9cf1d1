// Times the report on long made-up watches. This needs a quiet machine:
// stet build slow/reports.stet -o tmp/reports && tmp/reports
import /src/report
import /test/long_watches { Shape, gap }

fn time_report(shape: Shape, length: Duration) -> Duration {
  recording = long_watches.record(shape, length / gap / shape.window)
  start = Clock.monotonic()
  text = report.write(100, recording, :finished, false)
  time = Clock.monotonic() - start
  Console.print(
    "{time.ms()} ms for {length}, in windows of {gap * shape.window}: {text.lines().last() else ""}"
  )
  time
}

// Twice as much should take little more than twice as long. This allows 2.5 times, twice over.
fn grows_in_step(short: Duration, four_times: Duration) -> Bool { four_times * 4 < short * 25 }

fn main() -> u8 {
  var are_met = List<Bool>()
  pools = Shape { life: 1500 }
  for shape in [
    pools,
    Shape { ..pools, is_staggered: true },
    Shape { ..pools, has_bystander: true },
    Shape { ..pools, first_stays: true, is_light: true },
  ] {
    (hour, four_hours) = (time_report(shape, 1h), time_report(shape, 4h))
    are_met.push(hour < 2s and four_hours < 10s and grows_in_step(hour, four_hours))
  }

  slow_turns = Shape { workers: 8, turn: 1000, window: 10m / gap }
  are_met.push(time_report(slow_turns, 30m) < 2s)

  for turn in [1000, 1] {
    short = time_report(Shape { workers: 8, turn, window: 5m / gap }, 15m)
    are_met.push(
      grows_in_step(short, time_report(Shape { workers: 8, turn, window: 20m / gap }, 1h))
    )
  }

  if are_met.has(false) { 1 } else { 0 }
}
