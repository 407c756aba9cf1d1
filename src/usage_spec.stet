// Says what `usage.measure` has to find, slowly and plainly. It mustn't call the code that it
// judges. `members` are positions among the recording's threads, and `index` among its windows.
import ./procfs { Cause }
import ./recording { Activity, Recording, Wait, Window }
import ./usage { Usage }

spec fn activity_of(recording: Recording, member: Size, index: Size) -> Activity? {
  thread = recording.threads.get(member) else return none
  thread.activity.get(index)
}

pub spec fn members_working(recording: Recording, members: [Size], index: Size) -> Int {
  members.count(member => activity_of(recording, member, index) is some(did) and did.busy.size > 0)
}

pub spec fn time_run(recording: Recording, members: [Size], index: Size) -> Duration {
  members.sum(member => activity_of(recording, member, index)?.ran else 0s)
}

pub spec fn is_any_busy(recording: Recording, members: [Size], index: Size, sample: Int) -> Bool {
  any member in members {
    activity_of(recording, member, index) is some(did)
      and (did.busy.any(each => each == sample) or did.fleeting.any(each => each == sample))
  }
}

// The window's samples before `end` in which any member was seen busy.
pub spec fn samples_busy(recording: Recording, members: [Size], index: Size, end: Int) -> [Int] {
  range_list(0, end).filter(sample => is_any_busy(recording, members, index, sample))
}

// What the members did between them in one window. `start` is the number of samples before it.
pub spec data Shared { window: Window, start: Int, ran: Duration, busy: List<Int> }

// The windows before `end` in which at least two members were busy.
pub spec fn time_together(recording: Recording, members: [Size], end: Int) -> [Shared] {
  decreases end

  if not (0 < end <= min(recording.windows.size, 1 << 56)) { return [] }
  index = end - 1
  earlier = time_together(recording, members, index)
  if members_working(recording, members, index) < 2 { return earlier }

  window = recording.windows[index]
  earlier + [
    Shared {
      window,
      start: recording.windows[..index].sum(each => each.samples),
      ran: time_run(recording, members, index),
      busy: samples_busy(recording, members, index, window.samples),
    },
  ]
}

pub proof fn apart_adds_nothing(recording: Recording, members: [Size], start: Size, end: Size) {
  require start <= end <= recording.windows.size
  require every index in start..end { members_working(recording, members, index) < 2 }
  decreases end
  claim time_together(recording, members, end) == time_together(recording, members, start)

  if start < end { apart_adds_nothing(recording, members, start, end - 1) }
}

pub spec fn length_near_one(shared: Shared) -> Duration {
  length = shared.window.length
  is_near_one = 7 * length.micros() <= 10 * shared.ran.micros() <= 14 * length.micros()
  if length > 0s and is_near_one { length } else { 0s }
}

pub spec fn adds_up(usage: Usage, together: [Shared]) -> Bool {
  usage.length == together.sum(shared => shared.window.length)
    and usage.length_near_one == together.sum(shared => length_near_one(shared))
    and usage.ran == together.sum(shared => shared.ran)
    and usage.samples == together.sum(shared => shared.window.samples)
    and usage.busy_samples == together.sum(shared => shared.busy.size)
}

// The samples in which the group was at work, numbered from the watch's start.
pub spec fn samples_at_work(together: [Shared]) -> [Int] {
  last = together.last() else return []
  earlier = samples_at_work(together[..together.size - 1])
  if last.ran * 10 < last.window.length { return earlier }
  earlier + last.busy.map(sample => last.start + sample)
}

pub spec fn waits_for(recording: Recording, member: Size, cause: Cause) -> [Wait] {
  thread = recording.threads.get(member) else return []
  thread.waits.filter(wait => wait.cause == cause)
}

pub spec fn samples_during(wait: Wait, at_work: [Int]) -> Int {
  at_work.count(sample => wait.start <= sample < wait.end)
}

// How many members were asleep for the cause, added up over the samples at work.
pub spec fn time_asleep(
  recording: Recording,
  members: [Size],
  at_work: [Int],
  cause: Cause,
) -> Int {
  members.sum(
    member => waits_for(recording, member, cause).sum(wait => samples_during(wait, at_work))
  )
}

// The two recordings agree on what the members did, and on their sleep that's part of the job. They
// may differ in any way in their waits for a lock, and in sleep that wasn't seen.
spec fn differ_only_in_lock_waits(a: Recording, b: Recording, members: [Size]) -> Bool {
  a.windows == b.windows and every member in members {
    a.threads.get(member) is some(first)
      and b.threads.get(member) is some(second)
      and identical(first.activity, second.activity)
      and waits_for(a, member, :job) == waits_for(b, member, :job)
  }
}

// Waiting for the lock never makes a thread seem worth keeping, whatever other sleep there is.
pub proof fn lock_waits_add_nothing(a: Recording, b: Recording, members: [Size]) {
  require differ_only_in_lock_waits(a, b, members)

  claim if usage.measure(a, members) returns first {
    if usage.measure(b, members) returns second {
      if members.size >= 1 and first.length > 0s {
        first.speed(members.size) == second.speed(members.size)
          and first.threads_worth_keeping(members.size)
            == second.threads_worth_keeping(members.size)
      }
    }
  }

  same_time_together(a, b, members, a.windows.size)
}

proof fn same_time_together(a: Recording, b: Recording, members: [Size], end: Int) {
  require differ_only_in_lock_waits(a, b, members)
  decreases end
  claim time_together(a, members, end) == time_together(b, members, end)

  if 0 < end <= min(a.windows.size, 1 << 56) {
    same_time_together(a, b, members, end - 1)
    same_window(a, b, members, end - 1)
  }
}

proof fn same_window(a: Recording, b: Recording, members: [Size], index: Size) {
  require every member in members {
    activity_of(a, member, index) == activity_of(b, member, index)
  }

  claim members_working(a, members, index) == members_working(b, members, index)
  claim time_run(a, members, index) == time_run(b, members, index)
  claim every end: Size {
    samples_busy(a, members, index, end) == samples_busy(b, members, index, end)
  }
}
