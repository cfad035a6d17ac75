// Samples a process together with its helpers: its children, their children, and so on.
import io
import ./logs { Logs }
import ./names { Naming }
import ./own_writing { OwnWriting }
import ./proc { OpenFile, Pid, Status }
import ./state { Sample }

pub data NoSuchProcess {}

pub type Family {
  pub readonly root: Pid,
  pub readonly command: Text,
  start_time: Int,
  // Each helper's start time. One that outlives its parent is still working for the family.
  helpers: Map<Pid, Int> = Map(),
  // No process can join a family later, so these are only read once.
  strangers: Set<Pid>,
  logs: Logs = Logs.new(),
}

// `watcher` is this program's own id. It isn't a helper, even if the process started it.
pub fn Family.new(id: Pid, watcher: Pid) -> Family {
  root = proc.process_of(id) else fail NoSuchProcess {}
  status = proc.status(root) else fail NoSuchProcess {}
  Family {
    root,
    command: proc.command(root, status),
    start_time: status.start_time,
    strangers: Set.of([watcher]),
  }
}

// Returns none once the process has ended.
pub fn Family.sample(edit self, naming: Naming, edit own: OwnWriting) -> Sample? {
  var files = proc.open_files(@root) catch e {
    if is_running(@root, @start_time) { fail e }
    return none
  }

  // This comes second, so that it also shows whose files those were.
  status = try proc.status(@root)
  if status.start_time != @start_time { return none }

  var sample = Sample { cpu_ticks: status.cpu_ticks }
  for pid, helper in @find_helpers() {
    add_helper(edit sample, edit files, pid, helper) catch e {
      if is_running(pid, helper.start_time) { fail e }
    }
  }

  own.discount(edit files)
  sample.files = @logs.follow(files, naming)
  sample
}

fn is_running(pid: Pid, start_time: Int) -> Bool { proc.status(pid)?.start_time == start_time }

fn add_helper(edit sample: Sample, edit files: List<OpenFile>, pid: Pid, status: Status) {
  command = proc.command(pid, status)

  // A helper that runs as another user still counts as running, though its files are hidden.
  own_files = proc.open_files(pid) catch io.Error { reason: :denied, .. } { [] }
  files.append(own_files)
  sample.helpers.push(command)
  sample.cpu_ticks += status.cpu_ticks
}

fn Family.find_helpers(edit self) -> Map<Pid, Status> {
  ids = proc.all_ids()
  var unplaced = Map<Pid, Status>()
  for pid in ids {
    if pid == @root or @strangers.has(pid) { continue }
    status = proc.status(pid) catch io.Error { reason: :denied, .. } { none }
    if status is some(found) { unplaced[pid] = found }
  }

  // Ids wrap around, so a child may be listed before its parent.
  var found = Map<Pid, Status>()
  loop {
    relatives = unplaced.filter((pid, status) => {
      @helpers.get(pid) == status.start_time
        or Pid.of(status.parent) is some(parent) and (parent == @root or found.has(parent))
    })

    if relatives.is_empty() { break }

    for pid, status in relatives {
      found[pid] = status
      unplaced.swap_remove(pid)
    }
  }

  @helpers = Map.of_pairs(found.map((pid, status) => (pid, status.start_time)))
  @strangers = Set.of(ids.filter(pid => @strangers.has(pid) or unplaced.has(pid)))
  found
}
