// Words what was found.
import printf
import unicode
import ./analysis { Analysis, Group, Pairs }
import ./mutexes { Advice, Mutex }
import ./pair { Pair, Verdict }
import ./procfs { Place }
import ./recording { Recording, processors }
import ./sampler { Ending }
import ./sleeps { Hint }
import ./standing
import ./surplus
import ./totals
import ./usage { Usage }

const listed_places = 3

pub fn write(process_id: Int, recording: Recording, ending: Ending, shows_pairs: Bool) -> Text {
  found = analysis.analyze(recording)
  listed = mutexes.list(recording, found.groups)
  var sections: List<Text> = [
    summary(process_id, recording, ending),
    thread_table(recording, found, listed),
  ]
  if shows_pairs { sections.push(pair_table(recording, found.pairs)) }
  for index, group in found.groups {
    sections.push(describe_group(recording, found.pairs, listed, group, index + 1))
  }

  if found.groups.is_empty() {
    sections.push("No group of threads was found to take turns.\n")
  }

  for index, mutex in listed { sections.push(describe_mutex(recording, mutex, index + 1)) }

  if recording.was_refused {
    sections.push(
      "The kernel refused to show what sleeping threads wait for.\n"
        + "Seeing mutexes takes the right to debug the process.\n"
    )
  }

  if was_seen_too_little(recording, found.pairs) {
    sections.push(
      "Some pairs were seen too little to judge. A longer --for may settle them,\n"
        + "with a longer --window too if the threads seldom swap.\n"
    )
  } else if may_hide_slow_turns(recording, found) {
    sections.push(
      "Some threads didn't swap back and forth within a window, so they weren't compared.\n"
        + "If they may be taking slow turns, try a longer --window and --for.\n"
    )
  }

  if may_hide_turns_by_queuing(recording, found) {
    sections.push(
      "Some threads were often queued, so waiting for a processor may have hidden turns,\n"
        + "as on a busy machine or with very short turns.\n"
    )
  }

  if was_outranked(recording, listed) {
    sections.push(
      "Some threads can keep the watcher from sampling while they run, so they weren't judged.\n"
        + "Run the watcher at a higher priority than theirs, as in: sudo chrt -f 99 turns {process_id}\n"
    )
  }

  sections.push(describe_total(recording, found.groups, listed))
  sections.join("\n")
}

// Threads that are each seldom busy have no pairs, but enough of them can still fill a processor.
fn was_seen_too_little(recording: Recording, pairs: Pairs) -> Bool {
  var unjudged = 0s
  for thread in recording.threads {
    if standing.of(recording, thread) is :seldom_busy { unjudged += thread.ran() }
  }

  unjudged * 10 >= recording.length() or pairs.any((_, pair) => needs_more_time(pair.verdict))
}

// Turns that are slow beside the window can't be told from phases.
fn may_hide_slow_turns(recording: Recording, found: Analysis) -> Bool {
  candidates = analysis.find_candidates(recording)
  candidates.any(a => {
    not found.group_of.has(a)
      and candidates.any(b => a != b and analysis.pair_of(found.pairs, a, b) is none)
  })
}

// A queued thread counts as busy, so a waiter that has been woken seems to overlap with the holder.
fn may_hide_turns_by_queuing(recording: Recording, found: Analysis) -> Bool {
  length = recording.length()
  is_any_starved = recording.threads.any(thread => standing.of(recording, thread) is :starved)
  is_any_starved or analysis.find_candidates(recording).any(index => {
    thread = recording.threads[index]
    queued = standing.time_queued(recording, thread)
    queued * 10 >= thread.ran() and queued * 100 >= length and not found.group_of.has(index)
  })
}

fn was_outranked(recording: Recording, listed: [Mutex]) -> Bool {
  recording.threads.any(thread => standing.of(recording, thread) is :outranks_watcher)
    or listed.any(mutex => mutexes.any_outranks_watcher(recording, mutex.waiters))
}

fn needs_more_time(verdict: Verdict) -> Bool { verdict is :too_few_observations | :may_be_chance }

fn summary(process_id: Int, recording: Recording, ending: Ending) -> Text {
  length = recording.length()
  used = processors(totals.whole(recording), length)
  threads = recording.threads.size.with_noun("thread", "threads")
  samples = recording.samples().with_noun("sample", "samples")

  var text = "Watched process {process_id} for {seconds(length)}{why_it_ended(ending)}: "
    + "{threads} used {used.to_fixed(2)} processors, in {samples}.\n"
  if totals.unseen(recording) is some(unseen) {
    text += "Of that, {processors(unseen, length).to_fixed(2)} processors went to threads that started or ended unseen.\n"
  }

  text
}

table why_it_ended(ending: Ending) -> Str {
  :finished      => ""
  :process_ended => ", until it ended"
  :interrupted   => ", until interrupted"
}

fn thread_table(recording: Recording, found: Analysis, listed: [Mutex]) -> Text {
  var rows: List<List<Text>> = [
    ["THREAD", "NAME", "BUSY", "RAN", "QUEUED", "CPUS", "SLEEPS IN", "FINDING"],
  ]
  for index in 0..recording.threads.size { rows.push(thread_row(recording, found, listed, index)) }

  unicode.format_table(rows, [:right, :left, :right, :right, :right, :right, :left, :left])
}

fn thread_row(recording: Recording, found: Analysis, listed: [Mutex], index: Size) -> List<Text> {
  thread = recording.threads[index]
  usual_place =
    sleeps.by_place(recording, [index]).first().map(tally => describe_place(tally.place))
  [
    "{thread.id}",
    printf.replace_control_chars(thread.name),
    percent(F64(thread.sightings()) / F64(recording.samples())),
    percent(processors(thread.ran(), recording.length())),
    percent(processors(standing.time_queued(recording, thread), recording.length())),
    "{thread.fewest_processors}",
    usual_place else "-",
    finding(recording, found, listed, index),
  ]
}

fn finding(recording: Recording, found: Analysis, listed: [Mutex], thread: Size) -> Text {
  if found.group_of.get(thread) is some(index) { return "group {index + 1}" }

  its_standing = standing.of(recording, recording.threads[thread])
  if its_standing is not :outranks_watcher
      and listed.find_where(mutex => mutex.has_waiter(thread)) is some(index) {
    return "waits for mutex {index + 1}"
  }

  match its_standing {
    :outranks_watcher => "outranks the watcher"
    :confined => "confined to one processor"
    :starved => "mostly waiting for a processor"
    :seldom_busy => "seldom busy"
    :candidate => why_ungrouped(found, thread)
  }
}

fn why_ungrouped(found: Analysis, thread: Size) -> Text {
  verdicts = found.verdicts.get(thread) else return "nothing to compare in its phases"
  rivals = verdicts.count(verdict => verdict is :rivals)
  if rivals > 0 {
    return "has {rivals.with_noun("rival", "rivals")}, but fits no group"
  }

  if 2 * verdicts.count(needs_more_time) > verdicts.size { return "too little evidence" }
  "often busy alongside others"
}

fn pair_table(recording: Recording, pairs: Pairs) -> Text {
  var rows: List<List<Text>> = [["THREAD", "THREAD", "TOGETHER", "EXPECTED", "CHANCE", "VERDICT"]]
  for (a, b), pair in pairs {
    rows.push([
      "{recording.threads[a].id}",
      "{recording.threads[b].id}",
      pair.together.with_commas(),
      pair.expected.to_fixed(1).with_commas(),
      if pair.chance is some(chance) { odds(chance) } else { "-" },
      pair.verdict.name.replace("_", " "),
    ])
  }

  unicode.format_table(rows, [:right, :right, :right, :right, :right, :left])
}

fn describe_group(
  recording: Recording,
  pairs: Pairs,
  listed: [Mutex],
  group: Group,
  number: Int,
) -> Text {
  ids = group.members.map(member => "{recording.threads[member].id}").join(" ")
  used = group.usage
  steady_share = used.length_near_one.float_seconds() / used.length.float_seconds()

  "Group {number}: {group.members.size} threads appear to take turns ({ids}).\n"
    + describe_overlap(pairs, group.members)
    + "  Use:       {used.processors().to_fixed(2)} processors, and near one for "
    + "{percent(steady_share)} of their {seconds(used.length)} together.\n"
    + describe_sleeps(recording, group.members)
    + describe_speed(used, group.members.size)
    + describe_cover(listed, group)
    + describe_assumption(recording, group)
}

// This comes right below the number to keep, which says nothing of waiters outside the group.
fn describe_cover(listed: [Mutex], group: Group) -> Text {
  var text = ""
  for index, mutex in listed {
    covered = group.members.count(member => mutex.has_waiter(member))
    if 0 < covered < mutex.waiters.size {
      text += "  Partial:   that covers only {covered} of the {mutex.waiters.size} waiters of mutex {index + 1}.\n"
    }
  }

  text
}

// A rest on a futex can't be told from a wait at a fair lock, which gives each waiter its own too.
fn describe_assumption(recording: Recording, group: Group) -> Text {
  threads = group.members.size
  was_on_futex =
    sleeps.by_place(recording, group.members).any(tally => tally.place is :futex(_) | :hidden_futex)
  if not was_on_futex or group.usage.threads_worth_keeping(threads) == threads { return "" }

  "  Assumed:   this takes futex sleep for waiting for a turn, "
    + "and more may be worth keeping if they also rest there, as in timed waits.\n"
}

fn describe_speed(used: Usage, threads: Size) -> Text {
  speed = used.speed(threads)
  gain = speed - used.processor_speedup()
  has_gain = gain >= 0.005  // Any less would print as 0.00.
  at_least = if used.has_hidden_waits() { "at least " } else { "" }

  var text = "  Parallel:  about {percent(used.parallel_share())} of their work, "
    + "{if has_gain { "but" } else { "so" }} they run {at_least}{speed.to_fixed(2)} times as fast as one thread.\n"
  if has_gain {
    text += "  Waits:     {gain.to_fixed(2)} of that speed comes from overlapping waits, which one thread would sit through.\n"
  }

  if used.has_hidden_waits() {
    text += "  Unseen:    their waits couldn't be seen, and may make more threads worth keeping.\n"
  }

  text + "  Keep:      {at_least}{used.threads_worth_keeping(threads)} of {threads} threads.\n"
}

fn describe_overlap(pairs: Pairs, members: [Size]) -> Text {
  var inside = List<Pair>()
  for at, a in members {
    for b in members[at + 1..] { inside.push(pairs[(a, b)]) }
  }

  var expected = 0.0, worst_ratio = 0.0, worst_chance = 0.0
  for pair in inside {
    expected += pair.expected
    worst_ratio = max(worst_ratio, F64(pair.together) / pair.expected)
    worst_chance = max(worst_chance, pair.chance else panic("rivals have a chance"))
  }

  together = inside.sum(pair => pair.together).with_noun("time", "times")
  "  Overlap:   two were busy together {together}, where chance predicts {expected.to_fixed(0).with_commas()}.\n"
    + "  Each pair: at most {percent(worst_ratio)} of the predicted overlap, "
    + "with a chance of at most {odds(worst_chance)}.\n"
}

fn describe_sleeps(recording: Recording, members: [Size]) -> Text {
  tallies = sleeps.by_place(recording, members)
  looks = tallies.sum(tally => tally.looks)
  var text = ""
  for tally in tallies.first_items(listed_places) {
    text += "  Asleep:    {percent(F64(tally.looks) / F64(looks))} of {looks.with_noun("look", "looks")} "
      + "in {describe_place(tally.place)}, by {tally.threads} of {members.size} threads.\n"
  }

  text + "  Lock:      {describe_hint(sleeps.hint(recording, members))}.\n"
}

fn describe_place(place: Place) -> Text {
  match place {
    :futex(address) => "futex 0x{address.hex(1)}"
    :hidden_futex => "some futex"
    :timer => "a timer"
    :kernel(function) => printf.replace_control_chars(function)
  }
}

table describe_hint(hint: Hint) -> Str {
  :one_futex => "likely. They all sleep on one futex, which is a shared lock or queue"
  :locks     => "possible. They mostly sleep on futexes, file locks or System V semaphores, but weren't all seen to share one"
  :elsewhere => "unconfirmed. They mostly sleep elsewhere, and timers or pipes can cause turns too"
  :unknown   => "unconfirmed. The kernel didn't show where they sleep"
}

fn describe_mutex(recording: Recording, mutex: Mutex, number: Int) -> Text {
  ids = mutex.waiters.map(waiter => "{recording.threads[waiter].id}").join(" ")
  samples = F64(recording.samples())

  "Mutex {number}: 0x{mutex.address.hex(1)} has {mutex.waiters.size.with_noun("waiter", "waiters")} ({ids}).\n"
    + "  Waited:    in {percent(F64(mutex.samples_waited) / samples)} of the samples, "
    + "with {(F64(mutex.total_waiting) / samples).to_fixed(1)} waiting on average.\n"
    + "  Advice:    {describe_advice(mutex.advice)}.\n"
}

fn describe_advice(advice: Advice) -> Text {
  match advice {
    :stuck => "it's stuck, as in a deadlock or a very long hold"
    :group(index) => "all of its waiters are in group {index + 1}, whose number to keep stands"
    :spare(0) => "none of its waiters was shown to be spare"
    :spare(1) => "at least 1 of its waiters is spare"
    :spare(threads) => "at least {threads} of its waiters are spare"
  }
}

fn describe_total(recording: Recording, groups: [Group], listed: [Mutex]) -> Text {
  can_go = surplus.count(recording.threads.map(thread => thread.life), groups, listed)
  var text = if can_go == 0 {
    "In all, nothing shows that any thread can go."
  } else {
    "In all, at least {can_go.with_commas()} of {recording.threads.size.with_commas()} threads can go."
  }

  stuck = listed.count(mutex => mutex.advice is :stuck)
  if stuck > 0 {
    text += " {stuck.with_noun("mutex is", "mutexes are")} stuck."
  }

  text + "\n"
}

// Rounds a chance up to a power of ten. Below one in a billion, the model is the larger doubt.
fn odds(chance: F64) -> Text {
  var one_in = 1
  while one_in < 1_000_000_000 and chance * F64(one_in * 10) <= 1.0 { one_in *= 10 }
  "1 in {one_in.with_commas()}"
}

fn seconds(length: Duration) -> Text { "{length.float_seconds().to_fixed(1)} s" }

fn percent(share: F64) -> Text { "{(share * 100.0).to_fixed(0)}%" }
