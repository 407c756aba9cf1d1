// Words what was found.
import printf
import unicode
import ./recording { Recording, Thread, processors }
import ./sampler { Ending }
import ./standing { Standing }

pub fn write(process_id: Int, recording: Recording, ending: Ending) -> Text {
  [summary(process_id, recording, ending), thread_table(recording)].join("\n")
}

fn summary(process_id: Int, recording: Recording, ending: Ending) -> Text {
  var ran = 0s
  for thread in recording.threads { ran += thread.ran() }
  length = recording.length()
  threads = recording.threads.size.with_noun("thread", "threads")
  samples = recording.samples().with_noun("sample", "samples")

  "Watched process {process_id} for {length.float_seconds().to_fixed(1)} s{why_it_ended(ending)}: "
    + "{threads} used {processors(ran, length).to_fixed(2)} processors, in {samples}.\n"
}

table why_it_ended(ending: Ending) -> Str {
  :finished      => ""
  :process_ended => ", until it ended"
  :interrupted   => ", until interrupted"
}

fn thread_table(recording: Recording) -> Text {
  var rows: List<List<Text>> = [["THREAD", "NAME", "BUSY", "RAN", "QUEUED", "CPUS", "FINDING"]]
  rows.append(recording.threads.map(thread => thread_row(recording, thread)))
  unicode.format_table(rows, [:right, :left, :right, :right, :right, :right, :left])
}

fn thread_row(recording: Recording, thread: Thread) -> List<Text> {
  [
    "{thread.id}",
    printf.replace_control_chars(thread.name),
    percent(F64(thread.busy_samples()) / F64(recording.samples())),
    percent(processors(thread.ran(), recording.length())),
    percent(processors(standing.time_queued(recording, thread), recording.length())),
    "{thread.fewest_processors}",
    describe_standing(standing.of(recording, thread)),
  ]
}

table describe_standing(of: Standing) -> Str {
  :candidate   => "working"
  :confined    => "confined to one processor"
  :starved     => "mostly waiting for a processor"
  :seldom_busy => "seldom busy"
}

fn percent(share: F64) -> Text { "{(share * 100.0).to_fixed(0)}%" }
