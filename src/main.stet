// nowhere PID [OPTIONS]
//
// Watches a process, and prints the loop that it appears to be trapped in.
import cli
import file_details
import io
import sockets
import system
import unix
import zone
import ./disk
import ./family { Family, NoSuchProcess }
import ./names { BadPattern, Naming, Patterns }
import ./proc { Pid }
import ./search { Repeats }
import ./session { Outcome, Plan }
import ./watcher { Rules }

// It only looks.
claim never uses files except [files.read]
claim never uses programs

// Even reading the process's files could move their access times, or drain a pipe. So they're only
// named and measured, and the contents that are read are /proc's own entries and the time zone.
claim never uses files except [
  file_details.metadata,
  io.exists,
  io.list_names,
  io.real_path,
  io.stat_no_follow,
  proc.command,
  proc.descriptor_info,
  proc.thread_status,
  system.time_zone,
  zone.local,
]

type Span = Duration where it > 0s, "has to be more than 0s"

// Watches a process, and prints the loop that it appears to be trapped in. Exits with 3 for a loop,
// 4 if the process is unreadable from outside, 5 if it has stalled, and 0 if it has ended or is
// still changing.
data Options {
  pid: Pid,
  every: Span = 200ms,     // the average time between samples
  repeats: Repeats = 10,   // how many times a loop has to be seen
  patience: Span = 30s,    // how long without a change makes a process unreadable
  stall: Span?,            // report a process that shows nothing new for this long
  limit: Span?,            // stop watching after this long
  follow: Bool,            // keep watching after a loop or a stall is found
  output: List<cli.File>,  // an output that's seldom open, or a folder of outputs
  log: List<cli.File>,     // a log, whose growth isn't progress
  temp: List<cli.File>,    // files whose names are made up afresh each time
  keep: List<cli.File>,    // files whose names only look temporary
}

Options is cli.Cli {
  pid as "PID"
  every as "--every TIME"
  repeats as "--repeats N"
  patience as "--patience TIME"
  stall as "--stall TIME"
  limit as "--for TIME"
  output as "--output PATH"
  log as "--log PATTERN"
  temp as "--temp PATTERN"
  keep as "--keep PATTERN"
}

table exit_code(outcome: Outcome) -> u8 {
  :ended or :changing => 0
  :looping            => 3
  :unreadable         => 4
  :stalled            => 5
}

// /proc gives real paths, so files that are named through a link or by .. are also matched by
// those.
fn patterns(given: [cli.File]) -> Patterns {
  var texts = List<Text>()
  for pattern in given {
    texts.push(pattern.text())
    if real_pattern(pattern) is some(resolved) { texts.push(resolved) }
  }

  Patterns.new(texts)
}

// Resolves as much of the path as exists. The rest may be a pattern, or a file that's yet to be
// made.
fn real_pattern(pattern: cli.File) -> Text? {
  var start = pattern.setting(), rest = ""
  loop {
    if disk.visible_real_path("{start}") is some(real_path) {
      return names.literal_pattern(real_path).trim_suffix("/") + rest
    }

    name = try start.cut_last('/').1
    if name is "" | "." | ".." { return none }
    rest = "/{name}{rest}"
    start = start.parent_folder()
  }
}

// A path that can't be looked at may still be a good pattern.
fn is_folder(given: cli.File) -> Bool {
  found = file_details.metadata(given.path(), follow: true) catch io.Error {
    reason: :denied | :invalid,
    ..,
  } {
    none
  }

  found?.kind is some(:folder)
}

fn run(options: Options) -> u8 {
  if options.log.first_where(log => is_folder(log)) is some(folder) {
    hint = "to mark the files in it, pass '{folder.text().trim_suffix("/")}/*'"
    return complain(2, "--log {folder.text()} is a folder ({hint})")
  }

  naming = Naming {
    logs: patterns(options.log),
    temporary: patterns(options.temp),
    kept: patterns(options.keep),
  }

  plan = Plan {
    rules: Rules {
      naming,
      repeats: options.repeats,
      patience: options.patience,
      stall: options.stall,
    },
    outputs: options.output.map(file => file.path()),
    interval: options.every,
    limit: options.limit,
    follows: options.follow,
    zone: zone.local(system.time_zone()),
  }

  watched = Family.new(options.pid, watcher: Process.pid())

  // The last verdict waits for every file in an output folder to be measured.
  grace = if options.output.is_empty() { 5s } else { 1m }
  (outcome, received) =
    sockets.until_signal([:int, :term, :hup], grace, () => session.watch(watched, plan))
  if received is some(signal) { Signals.exit_with_signal(signal) }
  exit_code(outcome)
}

fn complain(code: u8, message: Str) -> u8 {
  io.report(code, "nowhere: {system.unquoted_line(message)}")
}

fn main() -> u8 {
  options = cli.read<Options>("nowhere") catch e { return cli.report(e) }
  run(options) catch e {
    match e {
      BadPattern(bad) => complain(2, "{bad.pattern} isn't a pattern: {bad.reason}")
      zone.UnknownZone(unknown) => complain(2, "{unknown}")
      NoSuchProcess(_) => complain(1, "no process {options.pid} is running")
      proc.Malformed(malformed) => complain(1, "{malformed}")
      io.Error(failure) => {
        hint = if failure.reason is :denied {
          " (run this as the process's user, or as root)"
        } else {
          ""
        }

        complain(1, "{failure.unquoted()}{hint}")
      }
    }
  }
}
