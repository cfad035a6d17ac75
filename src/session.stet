// The watch itself: sample, judge, report and sleep.
import tasks
import zone { Zone }
import ./announcer { Announcer }
import ./family { Family }
import ./folders { Folders }
import ./own_writing { OwnWriting }
import ./pace { Pace }
import ./proc
import ./report { Context }
import ./sampler { Sampler }
import ./state { Sample }
import ./walk { Look }
import ./watcher { Rules, Verdict, Watcher }

pub data Plan {
  rules: Rules,
  outputs: List<Path>,
  interval: Duration,
  limit: Duration?,
  follows: Bool,  // whether to go on after a loop or a stall is found
  zone: Zone,
}

pub type Outcome = ended | changing | looping | stalled | unreadable

// Watches until the process ends, the time is up, the task is canceled or there's a loop or a
// stall to stop at.
pub fn watch(family: Family, plan: Plan) -> Outcome {
  // The watcher gets each sample as it was taken, and judges by the user's rules.
  claim before Watcher.new(rules) { identical(rules, plan.rules) }
  claim before Watcher.observe(_, sample, _) {
    last Sampler.take_sample returned some(sample) or last Sampler.sample_remains returned sample
  }

  // What's printed and returned is the watcher's latest verdict.
  claim before report.describe(verdict, _, _) { last Watcher.verdict returned verdict }
  claim if succeeds and result is :looping { last Watcher.verdict returned :looping(_) }
  claim if succeeds and result is :stalled { last Watcher.verdict returned :stalled }
  claim if succeeds and result is :unreadable { last Watcher.verdict returned :unreadable }
  claim if succeeds and result is :changing { last Watcher.verdict returned :changing }

  // No verdict is given on a sample that left out some of an output folder.
  claim before report.describe(_, _, _) { last Folders.is_complete returned true }
  claim if succeeds and result is not :ended { last Folders.is_complete returned true }

  // Nothing is printed without being noted, or it could be taken for the process's output.
  claim never uses Console except [Printer.say]

  var sampler = Sampler.new(family, plan.outputs, plan.rules.naming)
  var pace = Pace.new(plan.interval), watcher = Watcher.new(plan.rules)
  var announcer = Announcer.new(), printer = Printer { zone: plan.zone }, is_confirming = false
  loop {
    // A sample is dated from when the process is read, since its folders may take much longer.
    time = pace.now()
    is_last = time >= (plan.limit else forever) or tasks.is_canceled()
    reach = if is_last or is_confirming { :everything } else { pace.usual_reach() }
    look = Look { reach, moment: Clock.now(), time }
    sample = sampler.take_sample(look) else {
      remains = sampler.sample_remains(look)
      if not remains.found.is_empty() { watcher.observe(remains, time) }
      printer.print_end(watcher, edit sampler, look.moment)
      return :ended
    }

    observe(edit watcher, sample, time, edit pace)
    if is_last or is_confirming or pace.is_search_due(time) {
      verdict = judge(watcher, edit pace)
      is_final = is_last or verdict is :looping(_) | :stalled and not plan.follows
      is_due = is_final or announcer.is_due(verdict, watcher)

      // A file that this sample left out may have grown, so the verdict waits for one that has all.
      is_confirming = is_due and not sampler.folders.is_complete()
      if is_confirming { continue }

      announcer.note(verdict, watcher.sampled_at, is_printed: is_due)
      if is_due {
        printer.print_verdict(verdict, watcher, edit sampler, look.moment)
        watcher.keep_last_news()
      }

      if is_final { return outcome(verdict) }
    }

    pace.sleep(next_deadline(watcher, plan))
  }
}

// The start or the end of a stall doesn't wait for the next search.
fn observe(edit watcher: Watcher, sample: Sample, time: Duration, edit pace: Pace) {
  was_past_deadline = watcher.is_past_stall_deadline()
  watcher.observe(sample, time)
  if watcher.is_past_stall_deadline() != was_past_deadline { pace.hurry_search() }
}

fn judge(watcher: Watcher, edit pace: Pace) -> Verdict {
  began = pace.now()
  verdict = watcher.verdict()
  pace.note_search(began)
  verdict
}

// A sample is taken when --for or --stall is up, however long --every is.
fn next_deadline(watcher: Watcher, plan: Plan) -> Duration {
  stall = if watcher.is_past_stall_deadline() { forever } else { watcher.stall_deadline() }
  min(plan.limit else forever, stall)
}

table outcome(verdict: Verdict) -> Outcome {
  :looping(_) => :looping
  :stalled    => :stalled
  :unreadable => :unreadable
  :changing   => :changing
}

type Printer { zone: Zone, has_spoken: Bool = false }

fn Printer.print_verdict(
  edit self,
  verdict: Verdict,
  watcher: Watcher,
  edit sampler: Sampler,
  now: Moment,
) {
  @say(report.describe(verdict, watcher, @context(sampler, now)), edit sampler.own)
}

fn Printer.print_end(edit self, watcher: Watcher, edit sampler: Sampler, now: Moment) {
  @say(report.describe_end(watcher, @context(sampler, now)), edit sampler.own)
}

fn Printer.context(self, sampler: Sampler, now: Moment) -> Context {
  Context {
    pid: sampler.family.root,
    command: sampler.family.command,
    now,
    zone: @zone,
    folders: sampler.folders.tallies(),
  }
}

fn Printer.say(edit self, message: Str, edit own: OwnWriting) {
  text = if @has_spoken { "\n{message}" } else { "{message}" }
  @has_spoken = true
  tasks.uncanceled(forever, () => {
    before = proc.own_output()
    Console.print(text)

    // If the output is lost, the runtime says so at the end.
    if Stdout.flush() is :done and (before, proc.own_output()) is (some(start), some(end)) {
      own.note(start, end, text.size + 1)
    }
  })
}
