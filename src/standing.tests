import ./made_up

// One thread, which is busy for half of one window.
fn standing_after(change: fn(edit Thread)) -> Standing {
  var recording = made_up.record(1, 1, (_, sample) => sample % 2 == 0)
  change(edit recording.threads[0])
  of(recording, recording.threads[0])
}

test "a thread with one processor is confined" {
  expect standing_after((edit thread) => thread.fewest_processors = 1) == :confined
  expect standing_after((edit thread) => thread.fewest_processors = 2) == :candidate
}

test "a thread that waits for longer than it runs is starved" {
  expect standing_after((edit thread) => thread.activity[0].waited = 251ms) == :starved
  expect standing_after((edit thread) => thread.activity[0].waited = 250ms) == :candidate
}

test "a thread is starved if it's busy without running, though no wait was counted" {
  expect standing_after((edit thread) => thread.activity[0].ran = 124ms) == :starved
  expect standing_after((edit thread) => thread.activity[0].ran = 125ms) == :candidate
}

test "a thread has to be seen busy ten times" {
  expect standing_after((edit thread) => thread.activity[0].busy.truncate(9)) == :seldom_busy
  expect standing_after((edit thread) => thread.activity[0].busy.truncate(10)) == :candidate
}

test "fleeting samples count toward the time spent busy without running" {
  expect standing_after((edit thread) => {
    thread.activity[0].ran = 200ms
    thread.activity[0].fleeting = List.filled_by(100, index => 2 * index + 1)
  }) == :starved
}

test "a thread that only wakes now and then isn't called starved" {
  var recording = made_up.record(1, 20, (_, sample) => sample % 250 == 0)
  for window in 0..20 { recording.threads[0].activity[window].ran = 1us }
  expect of(recording, recording.threads[0]) == :seldom_busy
}

test "a thread that mostly waits is starved once that's a hundredth of the watch" {
  var recording = made_up.record(1, 20, (_, sample) => sample < 10)
  (waited, expected) = each((99ms, Standing.seldom_busy), (100ms, Standing.starved))
  recording.threads[0].activity[0].waited = waited
  expect of(recording, recording.threads[0]) == expected
}
