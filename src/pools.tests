// These tests sample and report on pools of threads whose true speed is known.
import sockets { FakeSignals }
import system { FakeDisk }
import ./made_up_pool { Outcome, Pool, watch }

with Fs, Disk, FileInfo, FileControl = FakeDisk.new(), Signals = FakeSignals.new()

fn watch_eight(pool: Pool) -> Outcome {
  outcome = watch(pool, 10s)
  expect outcome.report.contains("Group 1: 8 threads ")
  outcome
}

test "threads that rest for five times as long as they hold a mutex are worth keeping" {
  outcome = watch_eight(Pool { hold: 2ms, rest: 10ms })
  expect 5.8 <= outcome.true_speed <= 6.0
  expect 5.0 <= outcome.speed() <= 7.0
  expect 5.0 <= outcome.keep() <= 7.0
}
