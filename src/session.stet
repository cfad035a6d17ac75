// The watch itself: sample, judge, report and sleep.
import tasks
import zone { Zone }
import ./family { Family }
import ./outputs { Outputs }
import ./report { Context }
import ./state { Sample }
import ./watcher { Rules, Verdict, Watcher }

pub data Plan {
  rules: Rules,
  outputs: List<Path>,
  interval: Duration,
  limit: Duration?,
  zone: Zone,
}

pub type Outcome = ended | changing | looping | unreadable

// A search takes longer as the history grows, so it's held to about one part in this many of the
// time.
const search_share = 20

// Watches until there's a loop, the process ends, the time is up or the task is canceled.
pub fn watch(edit family: Family, plan: Plan) -> Outcome {
  began = Clock.monotonic()
  var watching = Watcher.new(plan.rules), next_search = began
  var known_outputs = Outputs.new(plan.outputs)
  var has_said_unreadable = false
  loop {
    sample = tasks.uncanceled(
      forever,
      () => take_sample(edit family, edit known_outputs, plan),
    ) else {
      Console.print(report.describe_end(watching, context(family, plan)))
      return :ended
    }

    now = Clock.monotonic()
    watching.observe(sample, now - began)
    time_left = (plan.limit else forever) - (now - began)
    is_last = time_left <= 0s or tasks.is_canceled()
    if is_last or now >= next_search {
      verdict = watching.verdict()
      next_search = now + (Clock.monotonic() - now) * search_share

      is_unreadable = verdict is :unreadable and watching.still_for() >= plan.rules.patience
      if is_last or verdict is :looping(_) or is_unreadable and not has_said_unreadable {
        Console.print(report.describe(verdict, watching, context(family, plan)))
      }

      has_said_unreadable = is_unreadable
      if is_last or verdict is :looping(_) { return outcome(verdict) }
    }

    _ = tasks.sleep(min(jittered(plan.interval), time_left))
  }
}

fn take_sample(edit family: Family, edit known_outputs: Outputs, plan: Plan) -> Sample? {
  var sample = try family.sample()
  sample.files.append(known_outputs.closed(sample.files, plan.rules.naming))
  sample
}

// At a fixed interval, a loop with the same period would always be caught at the same step.
fn jittered(interval: Duration) -> Duration { interval * (75 + Random.below(51)) / 100 }

fn context(family: Family, plan: Plan) -> Context {
  Context { pid: family.root, command: family.command, now: Clock.now(), zone: plan.zone }
}

table outcome(verdict: Verdict) -> Outcome {
  :looping(_) => :looping
  :unreadable => :unreadable
  :changing   => :changing
}
