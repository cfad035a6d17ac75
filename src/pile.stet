// A folder's temporary files are kept out of the state, since their sizes and timing would blur a
// loop's other steps. But a job may show nothing else, and then making them is its loop.
import ./names { Naming }
import ./state { File, Sample, State }

pub type Pile {
  state: State? = none,
  finds: Int = 0,  // how many samples have found a temporary file since the state last changed
  // They become steps after this many. It's raised far above what any of the job's other steps has
  // had, or a few would show in some trips and not in others.
  most_unshown: Int = 10,
}

pub fn Pile.new() -> Pile { Pile {} }

// Adds the latest temporary file that the sample found to its files, if it's time to.
pub fn Pile.show(edit self, edit sample: Sample, naming: Naming) {
  state = State.of(sample, naming)
  if replace(edit @state, state) != state {
    @most_unshown = max(@most_unshown, 3 * @finds)
    @finds = 0
  }

  latest = sample.found.first_where(found => is_piled(found.file, naming)) else return
  @finds += 1
  if @finds > @most_unshown { sample.files.push(latest.file) }
}

// A finding doesn't carry its role in the folder, so this goes by the whole path. In an output
// folder whose own path looks temporary, every file but a log is therefore counted.
fn is_piled(file: File, naming: Naming) -> Bool {
  not naming.is_log(file.name) and naming.is_temporary(file.name)
}
