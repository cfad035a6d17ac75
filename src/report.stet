// Puts a verdict into words.
import printf
import zone { Zone }
import ./folders { Tally }
import ./novelty { News }
import ./state { Departure, File, State }
import ./watcher { Loop, Verdict, Watcher }

// `now` is the time of the watcher's last sample.
pub data Context { pid: Int, command: Text, now: Moment, zone: Zone, folders: List<Tally> = [] }

pub fn describe(verdict: Verdict, watcher: Watcher, context: Context) -> Text {
  subject = "Process {context.pid} ({context.command})"
  no_loop = "no loop has repeated {watcher.rules.repeats} times"
  lines = match verdict {
    :looping(found) => looping_lines(subject, found, watcher, context)
    :stalled => ["{subject} appears to be going nowhere, though {no_loop}."]
    :unreadable => unreadable_lines(subject, watcher)
    :changing => ["{subject} is changing, and {no_loop}."]
  }

  printable(lines + closing_lines(watcher, context))
}

pub fn describe_end(watcher: Watcher, context: Context) -> Text {
  ended = "Process {context.pid} ({context.command}) has ended."
  printable([ended] + closing_lines(watcher, context))
}

// The watched process chooses its names, and mustn't be able to send escapes to the terminal.
fn printable(lines: [Text]) -> Text {
  lines.map(line => printf.replace_control_chars(line)).join("\n")
}

fn looping_lines(subject: Str, found: Loop, watcher: Watcher, context: Context) -> List<Text> {
  var lines: List<Text> = ["{subject} appears to be trapped in this loop:", ""]
  departed = Set.of(found.steps.flat_map(step => step.state.departures))
  steps = found.steps.map(step => {
    facts(
      with_usual_sizes(step.state, departed),
      with_usual_sizes(step.until else step.state, departed),
    )
  })

  // A file that's swept isn't constant, even if every step sweeps it.
  first = with_usual_sizes(found.steps[0].state, departed)
  var constant = Set.of(facts(first, first))
  for step in steps { constant.retain_all(Set.of(step)) }
  for at, step in found.steps {
    var own = steps[at].filter(fact => not constant.has(fact))
    if own.is_empty() { own.push("nothing else open or running") }
    if step.trips_seen < found.repeats {
      own.push("(seen in {step.trips_seen} of {found.repeats} repeats)")
    }

    number = "{at + 1}.".pad_start(4)
    for line, fact in own {
      lines.push("{if line == 0 { number } else { "    " }} {fact}")
    }
  }

  // Outputs that were finished earlier have no part in the loop.
  held = State { ..first, files: first.files.filter(file => file.access is not :closed) }
  background = facts(held, held).filter(fact => constant.has(fact))
  if not background.is_empty() {
    lines.extend(["", "  All the while:"])
    for fact in background { lines.push("     {fact}") }
  }

  began = clock_time(found.began, watcher, context)
  trip_time = rough(found.trip_time)
  lines + ["", "It has repeated {found.repeats} times since {began}, about once every {trip_time}."]
}

// A state says nothing of an output that has its usual size. This adds those that have `departed`
// at some other step of the loop, so that the reader can see them change.
fn with_usual_sizes(state: State, departed: Set<Departure>) -> State {
  var mentioned = Set.of(state.files.filter(file => file.is_output()).map(file => file.name))
  mentioned.extend(state.departures.map(away => away.name))
  var files = copy state.files
  for away in departed {
    if mentioned.has(away.name) { continue }
    files.push(File { name: away.name, access: :closed, size: away.usual })
  }

  State { ..state, files: files.sorted_by(file => file.name[..]) }
}

fn unreadable_lines(subject: Str, watcher: Watcher) -> List<Text> {
  signs = watcher.signs_of_life()
  cpu = if signs.uses_cpu { "It is using the CPU" } else { "It isn't using the CPU" }
  [
    "{subject} is unreadable from outside.",
    "Its files, offsets, output sizes and helpers have shown no change for {rough(watcher.still_for())}.",
    if signs.writes_logs { "{cpu}, and only its logs are changing." } else { "{cpu}." },
  ]
}

// A file that a helper inherited is listed only once, but each copy of a helper is counted.
fn facts(state: State, until: State) -> List<Text> {
  var lines = List.filled_by(state.files.size, at => file_fact(state.files[at], until.files[at]))
  lines.dedup()
  for copies in state.helpers.chunks_by(command => command) {
    lines.push(
      if copies.size == 1 { "running {copies[0]}" } else { "running {copies.size} of {copies[0]}" }
    )
  }

  lines
}

fn file_fact(file: File, until: File) -> Text {
  offset = stretch(file.offset, until.offset)
  match file.access {
    :reading => "reading {file.name}, offset {offset}"
    :writing => "writing {file.name}, offset {offset}, size {stretch(file.size, until.size)}"
    :closed => "{file.name} has size {stretch(file.size, until.size)}"
    :listing => "listing {file.name}"
  }
}

fn stretch(from: Int, to: Int) -> Text {
  if from == to { from.with_commas() } else { "{from.with_commas()} to {to.with_commas()}" }
}

fn closing_lines(watcher: Watcher, context: Context) -> List<Text> {
  context.folders.map(tally => folder_line(tally)) + [news_line(watcher, context)]
}

fn folder_line(tally: Tally) -> Text {
  new_files = "{tally.new_files.with_commas()} new since the watch began"
  gaps = if tally.has_gaps { " Some folders couldn't be listed." } else { "" }
  "Outputs in {tally.folder}: {tally.files.with_commas()} ({new_files}).{gaps}"
}

fn news_line(watcher: Watcher, context: Context) -> Text {
  (news, time) = watcher.find_last_news()
    else return "Nothing new has happened since the watch began, {when(0s, watcher, context)}."
  "Something new last happened {when(time, watcher, context)}: {news_fact(news)}."
}

fn news_fact(news: News) -> Text {
  match news {
    :grew(file) => "{file.name} reached a new greatest size, {file.size.with_commas()}"
    :opened(file) => "it began {file.access.name} {file.name}"
    :reached(file) => "it reached offset {file.offset.with_commas()} of {file.name}"
    :made(file) => "{file.name} appeared, with nothing in it"
    :started(command) => "it started {command}"
  }
}

fn when(time: Duration, watcher: Watcher, context: Context) -> Text {
  "{rough(watcher.sampled_at - time)} ago, at {clock_time(time, watcher, context)}"
}

fn clock_time(time: Duration, watcher: Watcher, context: Context) -> Text {
  context.zone.format("%Y-%m-%d %H:%M:%S", context.now - (watcher.sampled_at - time))
}

fn rough(time: Duration) -> Text {
  seconds = time.seconds()
  if time < 1s { return "{time.ms()}ms" }
  if time < 1m { return "{time.round_down(100ms)}" }
  if time < 1h {
    "{seconds / 60}m {seconds % 60}s"
  } else {
    "{seconds / 3600}h {seconds / 60 % 60}m"
  }
}
