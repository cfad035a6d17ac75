// The watch itself: sample, judge, report and sleep.
import tasks
import zone { Zone }
import ./announcer { Announcer }
import ./family { Family }
import ./folders { Folders }
import ./named { NamedOutputs }
import ./outputs { Outputs }
import ./own_writing { OwnWriting }
import ./proc
import ./report { Context }
import ./state { Sample }
import ./walk { Look, Reach }
import ./watcher { Rules, Verdict, Watcher }

pub data Plan {
  rules: Rules,
  outputs: List<Path>,
  interval: Duration,
  limit: Duration?,
  follows: Bool,  // whether to go on after a loop or a stall is found
  zone: Zone,
}

pub type Outcome = ended | changing | looping | stalled | unreadable

// A search takes longer as the history grows, so it's held to about one part in this many of the
// time.
const search_share = 20

// Watches until the process ends, the time is up, the task is canceled or there's a loop or a
// stall to stop at.
pub fn watch(edit family: Family, plan: Plan) -> Outcome {
  // The watcher gets each sample as it was taken, and judges by the user's rules.
  claim before Watcher.new(rules) { identical(rules, plan.rules) }
  claim before Watcher.observe(_, sample, _) {
    last take_sample returned some(sample) or last sample_remains returned sample
  }

  // What's printed and returned is the watcher's latest verdict.
  claim before report.describe(verdict, _, _) { last Watcher.verdict returned verdict }
  claim if succeeds and result is :looping { last Watcher.verdict returned :looping(_) }
  claim if succeeds and result is :stalled { last Watcher.verdict returned :stalled }
  claim if succeeds and result is :unreadable { last Watcher.verdict returned :unreadable }
  claim if succeeds and result is :changing { last Watcher.verdict returned :changing }

  // No verdict is given on a sample that left out some of an output folder.
  claim before report.describe(_, _, _) { last Folders.is_complete returned true }
  claim if succeeds and result is not :ended { last Folders.is_complete returned true }

  // Nothing is printed without being noted, or it could be taken for the process's output.
  claim never uses Console except [say]

  var named = NamedOutputs.new(plan.outputs), known_outputs = Outputs.new()
  var own = OwnWriting.new(tasks.uncanceled(forever, () => proc.own_output())?.id)
  var folders = first_look(edit named, edit own, plan)
  began = Clock.monotonic()
  var watching = Watcher.new(plan.rules), next_search = began
  var announcing = Announcer.new(), has_spoken = false, is_confirming = false
  loop {
    // A sample is dated from when the process is read, since its folders may take much longer.
    (now, moment) = (Clock.monotonic(), Clock.now())
    is_last = now - began >= (plan.limit else forever) or tasks.is_canceled()
    reach = if is_last or is_confirming { :everything } else { usual_reach(plan.interval) }
    look = Look { reach, moment, time: now - began }
    sample = take_sample(
      edit family,
      edit named,
      edit known_outputs,
      edit folders,
      look,
      edit own,
      plan,
    ) else {
      remains = sample_remains(edit named, edit folders, look, edit own, plan)
      if not remains.found.is_empty() { watching.observe(remains, look.time) }
      ending = report.describe_end(watching, context(family, folders, moment, plan))
      say(ending, edit has_spoken, edit own)
      return :ended
    }

    // The start or the end of a stall doesn't wait for the next search.
    was_overdue = watching.is_past_stall_deadline()
    watching.observe(sample, look.time)
    if watching.is_past_stall_deadline() != was_overdue { next_search = now }
    if is_last or is_confirming or now >= next_search {
      searched_at = Clock.monotonic()
      verdict = watching.verdict()
      next_search = searched_at + (Clock.monotonic() - searched_at) * search_share
      is_final = is_last or verdict is :looping(_) | :stalled and not plan.follows
      var announced = copy announcing
      is_due = is_final or announced.should_print(verdict, watching)

      // A file that this sample left out may have grown, so the verdict waits for one that has all.
      is_confirming = is_due and not folders.is_complete()
      if is_confirming { continue }
      announcing = announced
      if is_due {
        message = report.describe(verdict, watching, context(family, folders, moment, plan))
        say(message, edit has_spoken, edit own)
        watching.keep_last_news()
      }

      if is_final { return outcome(verdict) }
    }

    deadline = if watching.is_past_stall_deadline() { forever } else { watching.stall_deadline() }
    time_left = min(plan.limit else forever, deadline) - (Clock.monotonic() - began)
    _ = tasks.sleep(min(jittered(plan.interval), time_left))
  }
}

// A name takes about 2us, so this spends a twentieth of the time on a large folder. A small one is
// always gone through in one sample.
fn usual_reach(interval: Duration) -> Reach { :names(max(interval.micros() / 50, 1000)) }

fn first_look(edit named: NamedOutputs, edit own: OwnWriting, plan: Plan) -> Folders {
  tasks.uncanceled(forever, () => Folders.new(named.resolve().folders, plan.rules.naming, edit own))
}

fn say(message: Str, edit has_spoken: Bool, edit own: OwnWriting) {
  text = if has_spoken { "\n{message}" } else { "{message}" }
  has_spoken = true
  tasks.uncanceled(forever, () => {
    before = proc.own_output()
    Console.print(text)

    // If the output is lost, the runtime says so at the end.
    if Stdout.flush() is :done and (before, proc.own_output()) is (some(start), some(end)) {
      own.note(start, end, text.size + 1)
    }
  })
}

// Ctrl-C doesn't cut a sample short, since the last verdict rests on it.
fn take_sample(
  edit family: Family,
  edit named: NamedOutputs,
  edit known_outputs: Outputs,
  edit folders: Folders,
  look: Look,
  edit own: OwnWriting,
  plan: Plan,
) -> Sample? {
  tasks.uncanceled(forever, () => {
    var sample = family.sample(plan.rules.naming, edit own) else return none
    targets = named.resolve()
    known_outputs.add_to(edit sample, targets, plan.rules.naming, edit own)
    folders.add_to(edit sample, targets.folders, look, plan.rules.naming, edit own)
    sample
  })
}

// A job often writes its last output just before it ends.
fn sample_remains(
  edit named: NamedOutputs,
  edit folders: Folders,
  look: Look,
  edit own: OwnWriting,
  plan: Plan,
) -> Sample {
  tasks.uncanceled(forever, () => {
    var sample = Sample {}
    last = Look { ..look, reach: :everything }
    folders.add_to(edit sample, named.resolve().folders, last, plan.rules.naming, edit own)
    sample
  })
}

// At a fixed interval, a loop with the same period would always be caught at the same step.
fn jittered(interval: Duration) -> Duration { interval * (75 + Random.below(51)) / 100 }

fn context(family: Family, folders: Folders, now: Moment, plan: Plan) -> Context {
  Context {
    pid: family.root,
    command: family.command,
    now,
    zone: plan.zone,
    folders: folders.tallies(),
  }
}

table outcome(verdict: Verdict) -> Outcome {
  :looping(_) => :looping
  :stalled    => :stalled
  :unreadable => :unreadable
  :changing   => :changing
}
