// Notices when a process does something that it has never been seen to do.
import ./growth { Greatest }
import ./state { Access, File, State }

pub type News = grew(File) | opened(File) | reached(File) | made(File) | started(command: Text)

data Offsets { lowest: Int, highest: Int }

pub type Familiar {
  files: Map<(Text, Access), Offsets> = Map(),
  helpers: Set<Text> = Set(),
  empty_outputs: Set<Text> = Set(),
}

pub fn Familiar.new() -> Familiar { Familiar {} }

// The file isn't open, or it has been open in that way at offsets on both sides of this one.
pub spec fn Familiar.knows_file(self, file: File) -> Bool {
  file.access is :closed
    or @files.get((file.name, file.access)) is some(seen)
      and seen.lowest <= file.offset <= seen.highest
}

pub spec fn Familiar.knows(self, state: State) -> Bool {
  (every file in state.files { @knows_file(file) })
    and every command in state.helpers { @helpers.has(command) }
}

// Notes all that's in the state, and returns one thing in it that's new. An offset between two that
// were seen isn't new, since the process will have passed it between samples.
pub fn Familiar.note(edit self, state: State) -> News? {
  claim (result is none) == (old self).knows(state)

  var news: News? = none
  for at, file in state.files {
    invariant (news is none)
      == every earlier in state.files[..at] { (old self).knows_file(earlier) }
    invariant if news is none { @files == old @files }

    if file.access is :closed { continue }
    edit offsets = @files.get((file.name, file.access)) else {
      @files[(file.name, file.access)] = Offsets { lowest: file.offset, highest: file.offset }
      news = :opened(file)
      continue
    }

    if offsets.lowest <= file.offset <= offsets.highest { continue }
    offsets.lowest = min(offsets.lowest, file.offset)
    offsets.highest = max(offsets.highest, file.offset)
    news = :reached(file)
  }

  spec knows_files = news is none
  for at, command in state.helpers {
    invariant (news is none)
      == (knows_files and every earlier in state.helpers[..at] { (old @helpers).has(earlier) })
    invariant if news is none { @helpers == old @helpers }

    if @helpers.add(command) { news = :started(command) }
  }

  news
}

// Notes a file that was found in an output folder, and returns true if it's a new empty one. A new
// one with something in it has grown instead.
pub fn Familiar.note_empty(edit self, file: File, greatest: Greatest) -> Bool {
  greatest.size_of(file.name) == 0 and @empty_outputs.add(file.name)
}
