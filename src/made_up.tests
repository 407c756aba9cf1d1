// Makes up recordings whose truth is known.
import ./recording { Activity, Recording, Thread, Window }

pub const window_samples = 250
pub const gap = 2ms

// Threads get the ids 100 and up. A thread runs for all the time that it's busy, and never waits.
pub fn record(threads: Size, windows: Size, is_busy: fn(Int, Int) -> Bool) -> Recording {
  var recording = Recording {
    windows: List.filled(windows, Window { length: gap * window_samples, samples: window_samples }),
  }

  for number in 0..threads {
    var thread = Thread { id: 100 + number, name: "worker", fewest_processors: 4 }
    for window in 0..windows {
      var busy = List<Size>()
      for sample in 0..window_samples {
        if is_busy(number, window * window_samples + sample) { busy.push(sample) }
      }

      if busy.is_empty() { continue }
      thread.activity[window] = Activity { ran: gap * busy.size, waited: 0s, busy }
    }

    recording.threads.push(thread)
  }

  recording
}
