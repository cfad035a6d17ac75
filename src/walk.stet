// Goes through the regular files in a folder, at any depth. It opens none, and follows no link.
import file_details
import io
import system
import ./proc { FileId }

pub data Measure { name: Text, id: FileId, size: Int }

// What a walk has come across, and the files from its last round that are no longer there.
pub data Stretch { files: List<Measure> = [], removed: List<Text> = [] }

pub type Walk {
  pub readonly top: Text,                 // a real path
  pub readonly found: Set<Text> = Set(),  // the files in this round
  pub readonly gaps: List<Text> = [],     // what couldn't be listed or measured in this round
  expected: Set<Text> = Set(),            // the earlier rounds' files that this one hasn't found
  pending: List<Text> = [],
}

pub fn Walk.new(top: Str) -> Walk { Walk { top } }

pub fn is_inside(name: Str, folder: Str) -> Bool {
  name.strip_prefix(folder.trim_suffix("/"))?.starts_with("/") == true
}

pub fn Walk.go_round(edit self) -> Stretch {
  @begin_round()
  var stretch = Stretch {}
  while @pending.pop() is some(name) {
    file = @visit(name) catch failure {
      if failure.reason is not :missing | :not_folder { @gaps.push(name) }
      continue
    }

    if file is some(measure) { stretch.files.push(measure) }
  }

  // A file that's out of sight may still be there.
  stretch.removed = @expected.filter_map(name => if @is_hidden(name) { none } else { name })
  for name in stretch.removed { @expected.swap_remove(name) }
  stretch
}

fn Walk.begin_round(edit self) {
  unfound = replace(edit @expected, replace(edit @found, Set()))
  @expected.add_all(unfound)
  @gaps.clear()
  @pending = [@top]
}

// The names come from the user's folder, and are only listed and measured.
fn Walk.visit(edit self, name: Str) -> Measure? {
  path = system.any_path(name)
  metadata = try file_details.metadata(path, follow: false)
  if metadata.kind is :folder {
    for entry in io.list_names(path) { @pending.push("{name.trim_suffix("/")}/{entry}") }
  }

  if metadata.kind is not :file { return none }
  @expected.swap_remove(name)
  @found.add(name)
  Measure {
    name,
    id: FileId { device: metadata.device, inode: metadata.inode },
    size: metadata.size,
  }
}

fn Walk.is_hidden(self, name: Str) -> Bool { @gaps.any(gap => name == gap or is_inside(name, gap)) }

// Returns every file that's taken to be in the folder.
pub fn Walk.known(self) -> List<Text> { @found.keys() + @expected.keys() }
