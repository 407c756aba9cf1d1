// turns [OPTIONS] PID
//
// Watches a running process, and reports the threads that appear to take turns behind a lock.
import cli
import io
import sockets
import system
import ./process { Failure, Process }
import ./report
import ./sampler { Schedule }

type ProcessId = Int where it > 0, "must be above 0"
type Span = Duration where it > 0s, "must be longer than 0s"

// Finds the threads of a process that appear to take turns behind a lock.
data Options {
  pid: ProcessId,
  length: Span = 10s,    // how long to watch. Ctrl-C reports sooner
  mean_gap: Span = 2ms,  // the average time between samples
  // threads that don't swap back and forth in this time are in separate phases
  window: Span = 500ms,
  pairs: Bool,  // also list the evidence for each pair that was compared
} where window >= mean_gap * 10, "--window must be at least 10 times --every"

Options is cli.Cli {
  pid as "PID", length as "--for TIME", mean_gap as "--every TIME", window as "--window TIME"
}

fn watch(options: Options) -> Text {
  process = Process.open(options.pid)
  schedule = Schedule { length: options.length, window: options.window, mean_gap: options.mean_gap }
  (recording, ending) = sockets.receive_signals([:int, :term], signals => {
    sampler.record(process, schedule, signals)
  })

  if recording.windows.is_empty() { fail Failure.no_such_process(options.pid) }

  report.write(process.id, recording, ending, options.pairs)
}

fn describe(failure: Failure) -> Text {
  match failure {
    :no_such_process(id) => "no running process has the id {id}"
    :unreadable(error) => "{error}"
    :malformed(what) => "{what} isn't in the format that Linux uses"
  }
}

fn main() -> u8 {
  options = cli.read<Options>("turns") catch e { return cli.report(e) }
  text = watch(options) catch failure {
    return io.report(2, "turns: {system.unquoted_line(describe(failure))}")
  }

  io.write_stdout(text) catch e { return io.report(3, "turns: the report was lost: {e}") }

  0
}
