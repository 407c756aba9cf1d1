// Measures how much of the processors a set of threads used together, and what that implies.
import ./recording { Recording, Window, processors }

// A thread is worth keeping if it adds at least this share of one thread's speed.
const worthwhile_gain = 0.1

// This covers the windows in which at least two of the threads were seen busy. In the others, the
// program was idle or doing something else.
pub data Usage {
  length: Duration = 0s,
  length_near_one: Duration = 0s,  // The part of `length` in which they used about one processor.
  ran: Duration = 0s,
  samples: Int = 0,
  busy_samples: Int = 0,  // Those in which at least one of the threads was busy.
}

// `members` are positions among the recording's threads.
pub fn measure(recording: Recording, members: [Size]) -> Usage {
  var usage = Usage {}
  for index, window in recording.windows {
    var ran = 0s, working = 0, busy = Set<Size>()
    for member in members {
      activity = recording.threads[member].activity.get(index) else continue
      ran += activity.ran
      busy.extend(activity.busy)
      busy.extend(activity.fleeting)
      if not activity.busy.is_empty() { working += 1 }
    }

    if working >= 2 { usage.add(window, ran, busy.size) }
  }

  usage
}

fn Usage.add(edit self, window: Window, ran: Duration, busy_samples: Size) {
  @length += window.length
  @ran += ran
  @samples += window.samples
  @busy_samples += busy_samples
  if is_near_one(ran, window.length) { @length_near_one += window.length }
}

// The range leaves room for the time lost in handing a lock over, and for a little work outside it.
fn is_near_one(ran: Duration, length: Duration) -> Bool {
  length > 0s and 7 * i128(length.micros()) <= 10 * i128(ran.micros()) <= 14 * i128(length.micros())
}

pub spec fn is_steady(usage: Usage) -> Bool {
  usage.length > 0s
    and 7 * usage.length.micros() <= 10 * usage.ran.micros() <= 14 * usage.length.micros()
    and 4 * usage.length_near_one.micros() >= 3 * usage.length.micros()
}

// The use has to be near one processor on average, and also for three quarters of the time.
pub fn Usage.stays_near_one(self) -> Bool {
  claim result == is_steady(self)

  is_near_one(@ran, @length) and 4 * @length_near_one.micros() >= 3 * @length.micros()
}

pub fn Usage.processors(self) -> F64 { processors(@ran, @length) }

// Returns how many threads ran at once, on average, while any of them was busy. One thread could
// have done the same work in this many times as long. Sampling error can put the ratio just below
// 1, which it can't really be.
pub fn Usage.speedup(self) -> F64 { max(@processors() * F64(@samples) / F64(@busy_samples), 1.0) }

// Returns the share of the work that was done alongside the rest, and so took no extra time.
pub fn Usage.parallel_share(self) -> F64 { 1.0 - 1.0 / @speedup() }

pub fn Usage.threads_worth_keeping(self, threads: Size) -> Size {
  require threads >= 1
  claim 1 <= result <= threads

  var keep: Size = 1
  while keep < threads and @speedup() >= F64(keep) + worthwhile_gain { keep += 1 }
  keep
}
