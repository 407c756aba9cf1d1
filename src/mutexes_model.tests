// Compares the listed mutexes with a slow model, which follows the rules sample by sample.
import random
import ./analysis { Group }
import ./made_up { Doing, record_doings }
import ./mutexes { Advice, Mutex }
import ./usage { Usage }

type Role = free | confined | starved | outranking

// Each thread's role, and what it does at each sample.
data Watch { roles: List<Role>, samples: Size, doings: List<List<Doing>>, group: List<Size> }

const addresses = [0x40, 0x50, 0x60]

// The threads do one thing for a stretch, and each has a favorite. They may all freeze early.
fn make_up(seed: u64) -> Watch {
  var rng = random.new(seed)
  threads = 1 + rng.below(6)
  samples = 40 + rng.below(1400)
  frozen_from = rng.below(2 * samples)
  longest = 1 + rng.below(80)
  choices: List<Doing> = [
    :busy,
    :resting,
    :waiting(0x40),
    :waiting(0x40),
    :waiting(0x50),
    :waiting(0x60),
  ]

  var watch = Watch { roles: [], samples, doings: [], group: [] }
  for thread in 0..threads {
    favorite = rng.below(choices.size)
    loyalty = rng.float().sqrt()
    var doings = List<Doing>()
    while doings.size < samples {
      doing = choices[if rng.chance(loyalty) { favorite } else { rng.below(choices.size) }]
      doings.grow_by(
        if doings.size >= frozen_from { samples } else { 1 + rng.below(longest) },
        doing,
      )
    }

    doings.truncate(samples)
    role = if rng.chance(0.7) { Role.free } else { Role.all[1 + rng.below(3)] }
    is_too_seldom = role is :starved and doings.count(doing => doing is :busy) < 10
    watch.roles.push(if is_too_seldom { :free } else { role })
    watch.doings.push(doings)
    if rng.chance(0.5) { watch.group.push(thread) }
  }

  watch
}

fn model(watch: Watch, address: Int) -> Mutex {
  var waiters = List<Size>()
  for thread, doings in watch.doings {
    if watch.roles[thread] is :free | :outranking and doings.has(:waiting(address)) {
      waiters.push(thread)
    }
  }

  waiting = List.filled_by(watch.samples, sample => {
    waiters.count(waiter => watch.doings[waiter][sample] == :waiting(address))
  })

  Mutex {
    address,
    samples_waited: waiting.count(threads => threads >= 1),
    total_waiting: waiting.sum(),
    advice: model_advice(watch, address, waiters, waiting),
    waiters,
  }
}

fn model_advice(watch: Watch, address: Int, waiters: [Size], waiting: [Int]) -> Advice {
  // A second is 500 samples. The one before them shows whether a thread moved as it began.
  last_second = waiters.map(waiter => copy watch.doings[waiter].last_items(501))
  is_stuck = watch.samples >= 500
    and last_second.any(doings => doings.all(doing => doing == :waiting(address)))
    and last_second.all(doings => doings.all(doing => doing is not :busy and doing == doings[0]))

  second_half = watch.doings.map(doings => {
    doings[watch.samples / 2..].map(doing => doing == :waiting(address))
  })

  // A thread that's waiting at one sample of it is still waiting at the next.
  is_held =
    second_half.any(waits => not waits.has(false)) and second_half.all(waits => waits.is_sorted())
  if is_stuck or (is_held and watch.samples >= 1000) { return :stuck }
  if waiters.all(waiter => watch.group.has(waiter)) { return :group(0) }
  if is_held or waiters.any(waiter => watch.roles[waiter] is :outranking) { return :spare(0) }

  for spare in reverse 1..waiters.size {
    var in_use = 0, shortfall = 0
    for sample, threads in waiting {
      if threads == 0 and waiters.all(waiter => watch.doings[waiter][sample] is not :busy) {
        continue
      }

      in_use += 1
      shortfall += max(spare - threads, 0)
    }

    if F64(shortfall) / F64(in_use) < 0.1 { return :spare(spare) }
  }

  :spare(0)
}

test "the list is the model's" (seed: u64) {
  watch = make_up(seed)
  var recording =
    record_doings(watch.roles.size, watch.samples, (thread, sample) => watch.doings[thread][sample])
  for number, role in watch.roles {
    edit thread = recording.threads[number]
    if role is :confined { thread.fewest_processors = 1 }
    if role is :outranking { thread.outranks_watcher = true }
    if role is :starved {
      thread.activity[thread.activity.keys()[0]].waited = made_up.gap * watch.samples + 1ms
    }
  }

  expected = addresses
    .map(address => model(watch, address))
    .filter(mutex => mutex.samples_waited >= max(watch.samples.ceil_div(10), 50))
    .sorted_by(mutex => -mutex.total_waiting)
  expect mutexes.list(recording, [Group { members: watch.group, usage: Usage {} }]) == expected
}

test "the made-up watches call for each kind of advice" {
  advice = List
    .filled_by(200, seed => model(make_up(u64(seed)), 0x40))
    .filter(mutex => mutex.samples_waited >= 100)
    .map(mutex => mutex.advice)
  for kind in [Advice.stuck, :group(0), :spare(0), :spare(1), :spare(2)] { expect advice.has(kind) }
}
