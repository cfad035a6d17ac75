// Signs of life that aren't part of a state. They never affect a verdict, but they tell the user
// whether an unreadable process is busy or waiting.
import ./names { Naming }
import ./state { Sample }

pub data Signs { uses_cpu: Bool, writes_logs: Bool }

data Counters { cpu_ticks: Int, log_sizes: List<Int> }

pub type Activity {
  last: Counters? = none,
  used_cpu_at: Duration? = none,
  logged_at: Duration? = none,
}

pub fn Activity.new() -> Activity { Activity {} }

pub fn Activity.note(edit self, sample: Sample, naming: Naming, now: Duration) {
  if @last is not none and sample.found.any(found => naming.is_log(found.file.name)) {
    @logged_at = now
  }

  logs = sample.files.filter(file => file.is_output() and naming.is_log(file.name))
  counters = Counters { cpu_ticks: sample.cpu_ticks, log_sizes: logs.map(log => log.size).sorted() }
  before = replace(edit @last, counters) else return
  if counters.cpu_ticks != before.cpu_ticks { @used_cpu_at = now }
  if counters.log_sizes != before.log_sizes { @logged_at = now }
}

pub fn Activity.since(self, time: Duration) -> Signs {
  Signs {
    uses_cpu: @used_cpu_at is some(used_at) and used_at > time,
    writes_logs: @logged_at is some(logged_at) and logged_at > time,
  }
}
