// Finds what the user's --output paths lead to. Each may be a file, a folder or nothing, and that
// can change during the watch.
import ./disk

// These are real paths, in the order given, and each is listed once.
pub data Targets { folders: List<Text> = [], files: List<Text> = [] }

pub type NamedOutputs {
  paths: List<Path>,
  last_folders: Map<Size, Text> = Map(),  // where those that were folders led, by their places
}

pub fn NamedOutputs.new(paths: [Path]) -> NamedOutputs { NamedOutputs { paths } }

pub fn NamedOutputs.resolve(edit self) -> Targets {
  var folders = Map<Size, Text>(), files = Set<Text>()
  for at, path in @paths {
    found = disk.real_path(path) catch e {
      // A folder that has been shut off is one that can't be listed, and the watch goes on.
      if e.reason is not :denied { fail e }
      folders[at] = @last_folders.get(at) else fail e
      continue
    }

    name = found else continue
    if disk.look_at_visible(name) is :folder { folders[at] = name } else { files.add(name) }
  }

  @last_folders = folders
  Targets { folders: Set.of(folders.values()).into_list(), files: files.into_list() }
}
