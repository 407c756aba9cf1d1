// Says what `usage.measure` has to find, slowly and plainly. It mustn't call the code that it
// judges. `members` are positions among the recording's threads, and `index` among its windows.
import ./procfs { Cause }
import ./recording { Activity, Recording, Wait, Window }
import ./usage { Usage }

spec fn activity_of(recording: Recording, member: Size, index: Size) -> Activity? {
  thread = recording.threads.get(member) else return none
  thread.activity.get(index)
}

pub spec fn members_working(recording: Recording, members: [Size], index: Size) -> Int {
  members.count(member => activity_of(recording, member, index) is some(did) and did.busy.size > 0)
}

pub spec fn time_run(recording: Recording, members: [Size], index: Size) -> Duration {
  members.sum(member => activity_of(recording, member, index)?.ran else 0s)
}

pub spec fn is_any_busy(recording: Recording, members: [Size], index: Size, sample: Int) -> Bool {
  any member in members {
    activity_of(recording, member, index) is some(did)
      and (did.busy.any(each => each == sample) or did.fleeting.any(each => each == sample))
  }
}

// The window's samples before `end` in which any member was seen busy.
pub spec fn samples_busy(recording: Recording, members: [Size], index: Size, end: Int) -> [Int] {
  range_list(0, end).filter(sample => is_any_busy(recording, members, index, sample))
}

// What the members did between them in one window. `start` is the number of samples before it.
pub spec data Shared { window: Window, start: Int, ran: Duration, busy: List<Int> }

// The windows before `end` in which at least two members were busy.
pub spec fn time_together(recording: Recording, members: [Size], end: Int) -> [Shared] {
  decreases end

  if not (0 < end <= min(recording.windows.size, 1 << 56)) { return [] }
  index = end - 1
  earlier = time_together(recording, members, index)
  if members_working(recording, members, index) < 2 { return earlier }

  window = recording.windows[index]
  earlier + [
    Shared {
      window,
      start: recording.windows[..index].sum(each => each.samples),
      ran: time_run(recording, members, index),
      busy: samples_busy(recording, members, index, window.samples),
    },
  ]
}

pub spec fn length_near_one(shared: Shared) -> Duration {
  length = shared.window.length
  is_near_one = 7 * length.micros() <= 10 * shared.ran.micros() <= 14 * length.micros()
  if length > 0s and is_near_one { length } else { 0s }
}

pub spec fn adds_up(usage: Usage, together: [Shared]) -> Bool {
  usage.length == together.sum(shared => shared.window.length)
    and usage.length_near_one == together.sum(shared => length_near_one(shared))
    and usage.ran == together.sum(shared => shared.ran)
    and usage.samples == together.sum(shared => shared.window.samples)
    and usage.busy_samples == together.sum(shared => shared.busy.size)
}

// The samples in which the group was at work, numbered from the watch's start.
pub spec fn samples_at_work(together: [Shared]) -> [Int] {
  last = together.last() else return []
  earlier = samples_at_work(together[..together.size - 1])
  if last.ran * 10 < last.window.length { return earlier }
  earlier + last.busy.map(sample => last.start + sample)
}

pub spec fn waits_for(recording: Recording, member: Size, cause: Cause) -> [Wait] {
  thread = recording.threads.get(member) else return []
  thread.waits.filter(wait => wait.cause == cause)
}

pub spec fn samples_during(wait: Wait, at_work: [Int]) -> Int {
  at_work.count(sample => wait.start <= sample < wait.end)
}

// How many members were asleep for the cause, added up over the samples at work.
pub spec fn time_asleep(
  recording: Recording,
  members: [Size],
  at_work: [Int],
  cause: Cause,
) -> Int {
  members.sum(
    member => waits_for(recording, member, cause).sum(wait => samples_during(wait, at_work))
  )
}
