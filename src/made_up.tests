// Makes up recordings whose truth is known.
import random { Rng }
import ./recording { Activity, Recording, Span, Thread, Window }

pub const window_samples = 250
pub const gap = 2ms

// Threads get the ids 100 and up. A thread runs for all the time that it's busy, and never waits.
pub fn record(threads: Size, windows: Size, is_busy: fn(Int, Int) -> Bool) -> Recording {
  record_samples(threads, windows * window_samples, is_busy)
}

fn record_samples(threads: Size, samples: Size, is_busy: fn(Int, Int) -> Bool) -> Recording {
  var recording = Recording()
  recording.halfway = samples / 2
  for start in 0..samples by window_samples {
    size = min(samples - start, window_samples)
    recording.add_window(Window { length: gap * size, samples: size })
  }

  for number in 0..threads {
    var thread = Thread {
      id: 100 + number,
      name: "worker",
      life: Span { start: 0, end: samples },
      fewest_processors: 4,
    }

    for window in 0..recording.windows.size {
      var busy = List<Size>()
      for sample in 0..recording.windows[window].samples {
        if is_busy(number, window * window_samples + sample) { busy.push(sample) }
      }

      if busy.is_empty() { continue }
      thread.activity[window] = Activity { ran: gap * busy.size, waited: 0s, busy }
    }

    recording.threads.push(thread)
  }

  recording
}

// What a thread is doing at one sample. `waiting` holds a mutex's address.
pub type Doing = busy | waiting(Int) | resting

// Like `record`, but each sleep is recorded too, and a thread has to run to go from one to another.
// A watch needn't end at the end of a window.
pub fn record_doings(threads: Size, samples: Size, doing: fn(Int, Int) -> Doing) -> Recording {
  var recording =
    record_samples(threads, samples, (thread, sample) => doing(thread, sample) is :busy)
  for number in 0..threads {
    edit thread = recording.threads[number]
    for sample in 0..samples {
      now = doing(number, sample)
      if now is :busy or (sample > 0 and now != doing(number, sample - 1)) {
        thread.last_ran = gap * (sample + 1)
      }

      match now {
        :busy => {}
        :waiting(address) => thread.add_wait(sample, :turn, address)
        :resting => thread.add_wait(sample, :job, none)
      }
    }
  }

  recording
}

// Returns who holds a lock at each sample, when it goes to a random thread after each `hold`.
pub fn holders(edit rng: Rng, threads: Int, hold: Size, windows: Size) -> List<Int> {
  var holders = List<Int>()
  while holders.size < windows * window_samples { holders.grow_by(hold, rng.below(threads)) }
  holders
}

// Returns when a thread that ignores all others is busy. Its bursts last `burst` samples on
// average, and it's busy for `share` of the time, which is at most a half.
pub fn loner(edit rng: Rng, share: F64, burst: F64, windows: Size) -> List<Bool> {
  var states = List<Bool>(), is_busy = rng.chance(share)
  for _ in 0..windows * window_samples {
    states.push(is_busy)
    if rng.chance(if is_busy { 1.0 / burst } else { share / (1.0 - share) / burst }) {
      is_busy = not is_busy
    }
  }

  states
}
