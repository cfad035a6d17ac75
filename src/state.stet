// What one look at a process shows, and the state that it's reduced to.
import ./commands { steady_command }
import ./names { Naming }

// A closed file is an output that the process doesn't have open at the moment.
pub type Access = reading | writing | listing | closed

// The size is 0 for an input or a folder, and the offset is 0 unless a regular file is open.
pub data File { name: Text, access: Access, offset: Int = 0, size: Int = 0 }

// A closed output that doesn't have its usual size (see usual.stet). Unless it has been removed,
// it's among the files too, at the size that it has now.
pub data Departure { name: Text, usual: Int }

// A file in an output folder that has appeared or changed size. In a large folder, a sample could
// have found it `delay` earlier.
pub data Finding {
  file: File,
  delay: Duration = 0s,
  // Its name when that's only masked below the folder, if it differs from the one in a state. No
  // file elsewhere shares this one, and so none can hide its growth.
  local_name: Text? = none,
}

// The files are those of the process and of its helpers, under their real names.
pub data Sample {
  files: List<File> = [],
  departures: List<Departure> = [],
  helpers: List<Text> = [],  // each one's command line
  cpu_ticks: Int = 0,
  // The latest is first. These aren't part of the state, since there may be any number of them.
  found: List<Finding> = [],
}

// A sample without what may differ between two visits to the same point of a loop: temporary names,
// logs, process ids and descriptor numbers.
pub data State {
  files: List<File> = [],
  departures: List<Departure> = [],
  helpers: List<Text> = [],
}

pub fn File.is_output(self) -> Bool {
  claim result == (@access is not :reading | :listing)

  @access is :writing | :closed
}

fn File.renamed(self, naming: Naming) -> File {
  claim result.access == @access and result.offset == @offset and result.size == @size

  File { ..self, name: naming.steady_name(@name) }
}

fn Departure.renamed(self, naming: Naming) -> Departure {
  claim result.usual == @usual

  Departure { ..self, name: naming.steady_name(@name) }
}

// Returns what was found in the output folders, under each name that has a greatest size to beat:
// first those that a state would give, and then any local ones.
pub fn Sample.findings(self, naming: Naming) -> List<Finding> {
  // It has every file that isn't a log, under each of its names, and no other.
  claim every found in @found {
    naming.is_log(found.file.name) or any kept in result { kept.file == found.file.renamed(naming) }
  }

  claim every found in @found {
    if found.local_name is some(name) and not naming.is_log(found.file.name) {
      any kept in result { kept.file == File { ..found.file, name } }
    }
  }

  claim result.size
    == @found.count(found => not naming.is_log(found.file.name))
      + @found.count(found => not naming.is_log(found.file.name) and found.local_name is not none)

  var steady = List<Finding>(), local = List<Finding>()
  for found in @found {
    if naming.is_log(found.file.name) { continue }
    steady.push(Finding { file: found.file.renamed(naming), delay: found.delay })
    if found.local_name is some(name) {
      local.push(Finding { file: File { ..found.file, name }, delay: found.delay })
    }
  }

  steady + local
}

pub fn State.of(sample: Sample, naming: Naming) -> State {
  // The state has every file that isn't a log, and no other.
  claim every file in sample.files {
    naming.is_log(file.name) or result.files.has(file.renamed(naming))
  }

  claim every kept in result.files {
    any file in sample.files {
      not naming.is_log(file.name) and kept == file.renamed(naming)
    }
  }

  // A second copy of a file or of a helper is a change too, so none is merged or dropped.
  claim result.files.size == sample.files.count(file => not naming.is_log(file.name))
  claim is_permutation(
    result.helpers,
    sample.helpers.map(command => steady_command(command, naming)),
  )

  // The same goes for the departures.
  claim is_permutation(
    result.departures,
    sample.departures
      .filter(away => not naming.is_log(away.name))
      .map(away => away.renamed(naming)),
  )

  var files =
    sample.files.filter(file => not naming.is_log(file.name)).map(file => file.renamed(naming))
  files.sort_by(file => (file.name[..], Int(file.access), file.offset, file.size))
  var departures =
    sample.departures.filter(away => not naming.is_log(away.name)).map(away => away.renamed(naming))
  departures.sort_by(away => (away.name[..], away.usual))
  helpers = sample.helpers.map(command => steady_command(command, naming)).sorted()
  State { files, departures, helpers }
}

// A log may come, go or be of any size, and the state is the same.
pub proof fn a_log_makes_no_difference(
  plain: Sample,
  logging: Sample,
  at: Size,
  log: File,
  naming: Naming,
) {
  require naming.is_log(log.name), at <= plain.files.size
  require logging.files == plain.files[..at] + [log] + plain.files[at..]
  require logging.helpers == plain.helpers
  require logging.departures.filter(away => not naming.is_log(away.name))
    == plain.departures.filter(away => not naming.is_log(away.name))
  claim if State.of(logging, naming) returns with_log {
    if State.of(plain, naming) returns without_log { with_log == without_log }
  }
}

// The two have the same helpers, the same files open in the same ways, and the same ones departed.
pub spec fn State.is_like(self, other: State) -> Bool {
  @helpers == other.helpers
    and @files.size == other.files.size
    and (every at in 0..@files.size {
      @files[at].name == other.files[at].name and @files[at].access == other.files[at].access
    })
    and @departures.size == other.departures.size
    and (every at in 0..@departures.size { @departures[at].name == other.departures[at].name })
}

pub spec fn State.mark_count(self) -> Int { 2 * @files.size + @departures.size }

pub spec fn State.has_marks(self, marks: [Int]) -> Bool {
  marks.size == @mark_count()
    and (every at in 0..@files.size {
      marks[2 * at] == @files[at].offset and marks[2 * at + 1] == @files[at].size
    })
    and (every at in 0..@departures.size { marks[2 * @files.size + at] == @departures[at].usual })
}

pub spec fn State.is_between(self, lowest: State, highest: [Int]) -> Bool {
  lowest.files.size == @files.size
    and lowest.departures.size == @departures.size
    and highest.size == @mark_count()
    and (every at in 0..@files.size {
      lowest.files[at].offset <= @files[at].offset <= highest[2 * at]
        and lowest.files[at].size <= @files[at].size <= highest[2 * at + 1]
    })
    and (every at in 0..@departures.size {
      lowest.departures[at].usual <= @departures[at].usual <= highest[2 * @files.size + at]
    })
}

// Returns the state with every offset and size set to 0.
pub fn State.shape(self) -> State {
  claim result.is_like(self)

  State {
    files: @files.map(file => File { ..file, offset: 0, size: 0 }),
    departures: @departures.map(away => Departure { ..away, usual: 0 }),
    helpers: @helpers,
  }
}

// Returns what `shape` leaves out: each file's offset and size, and then each usual size.
pub fn State.marks(self) -> List<Int> {
  claim @has_marks(result)

  var marks = List<Int>()
  for file in @files { marks.extend([file.offset, file.size]) }
  marks + @departures.map(away => away.usual)
}

// Puts a shape and its marks back together.
pub fn State.with_marks(self, marks: [Int]) -> State {
  require marks.size == 2 * @files.size + @departures.size
  claim result.is_like(self) and result.has_marks(marks)

  var files = List<File>(), departures = List<Departure>()
  for at, file in @files {
    files.push(File { ..file, offset: marks[2 * at], size: marks[2 * at + 1] })
  }

  for at, away in @departures {
    departures.push(Departure { ..away, usual: marks[2 * @files.size + at] })
  }

  State { files, departures, helpers: @helpers }
}

// Compares two states of one shape, by the first name whose marks differ.
pub fn State.is_ahead_of(self, other: State) -> Bool { @marks_by_name() > other.marks_by_name() }

fn State.marks_by_name(self) -> List<(Str, Int, Int)> {
  of_files = @files.map(file => (file.name[..], file.offset, file.size))
  of_departures = @departures.map(away => (away.name[..], 0, away.usual))
  (of_files + of_departures).sorted_by(((name, _, _)) => name)
}
