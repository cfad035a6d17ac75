// Remembers the files in the output folders, and says which aren't at their usual sizes. The same
// contents then give the same state, however they came about. usual.stet compares these rules with
// those of a `Crowd`.
import system { FileTime }
import ./usual { ClosedOutput }

// A temporary file is never a difference, or those that are left over would pile up in the state.
pub type Role = output | temporary | log

// `size` is none while the file isn't there, and `usual` is none if it usually isn't.
data Entry {
  role: Role,
  size: Int?,
  usual: Int?,
  greatest: Int,
  changed: FileTime? = none,
  has_differed: Bool = false,
}

// Beyond this many differences, the oldest are settled: their sizes become the usual ones.
const most_differences = 256

// A file that has been settled this often since the last growth is taken to be part of a large
// loop, whose states would never repeat if it were settled again.
const most_settlings = 2

pub type Contents {
  entries: Map<Text, Entry> = Map(),  // None is ever removed, so the old ones come first.
  old_count: Size = 0,
  unusual: Set<Text> = Set(),  // roughly in the order in which they became so
  settlings: Map<Text, Int> = Map(),
  shown: List<ClosedOutput> = [],
  is_in_burst: Bool = false,
  resized: Int = 0,  // how many outputs have changed size or been removed since the last sample
  has_first_difference: Bool = false,  // whether one of them had never differed before
}
  // A file that sits at its usual size is never a difference, and nor is a log or a temporary file.
  claim every name in @unusual {
    @entries.get(name) is some(entry) and entry.role is :output and entry.size != entry.usual
  }

pub fn Contents.new() -> Contents { Contents {} }

pub fn Contents.size_of(self, name: Str) -> Int? { try (try @entries.get(name)).size }

pub fn Contents.is_log(self, name: Str) -> Bool { @entries.get(name)?.role is some(:log) }

// A temporary file that has been removed won't be back.
pub fn Contents.may_be_step(self, name: Str) -> Bool {
  @entries.get(name) is some(entry)
    and (entry.role is :output or entry.role is :temporary and entry.size is not none)
}

// Returns true if the file is as it was last noted.
pub fn Contents.has(self, name: Str, size: Int, changed: FileTime) -> Bool {
  @entries.get(name) is some(entry) and entry.size == size and entry.changed == changed
}

// Notes that the files so far are those that were there when the watch began.
pub fn Contents.mark_as_old(edit self) { @old_count = @entries.size }

pub fn Contents.is_old(self, name: Str) -> Bool {
  @entries.position(name) is some(at) and at < @old_count
}

// Notes a file that has appeared, or has changed in any way.
pub fn Contents.note(edit self, name: Str, size: Int, role: Role, changed: FileTime? = none) {
  // A file's first size is its usual one.
  claim if not (old @entries).has(name) { not @unusual.has(name) }

  before = @entries.get(name) else Entry { role, size, usual: size, greatest: size }
  var entry = Entry { ..before, role, size, changed }
  if size > entry.greatest {
    entry.greatest = size
    entry.usual = size
    if role is :output { @settlings.clear() }
  }

  @update(name, entry, was: before.size)
}

pub fn Contents.note_removal(edit self, name: Str) {
  before = @entries.get(name) else return
  @update(name, Entry { ..before, size: none }, was: before.size)
}

fn Contents.update(edit self, name: Str, take entry: Entry, was: Int?) {
  if entry.role is :output and entry.size != was { @resized += 1 }
  if entry.role is :output and entry.size != entry.usual {
    @unusual.add(name)
    if not replace(edit entry.has_differed, true) { @has_first_difference = true }
  } else {
    @unusual.swap_remove(name)
  }

  @entries[name] = entry
}

// Returns what a state needs to have of the folders, apart from the files already `sampled`.
// This is called once for each sample.
pub fn Contents.differences(edit self, sampled: Set<Text>) -> List<ClosedOutput> {
  // A loop that rewrites many files would be caught at another point of them in each trip, so they
  // only show once that's over. But a job that works through them for the first time has to show.
  @is_in_burst = not @has_first_difference and (@resized > 1 or @is_in_burst and @resized > 0)
  if not @is_in_burst { @show_differences() }
  @resized = 0
  @has_first_difference = false
  @shown.filter(output => not sampled.has(output.name))
}

fn Contents.show_differences(edit self) {
  @settle_oldest()
  @shown.clear()
  for name in @unusual {
    entry = @entries[name]
    @shown.push(ClosedOutput { name, size: entry.size, usual: entry.usual })
  }
}

fn Contents.settle_oldest(edit self) {
  if @unusual.size <= most_differences { return }
  for name in @unusual.keys()[..@unusual.size - most_differences] {
    if @settlings.get(name) == most_settlings { continue }
    @settlings.increment(name)
    edit entry = @entries[name]
    entry.usual = entry.size
  }

  @unusual.retain(name => @entries[name].size != @entries[name].usual)
}
