// Asks what a name leads to, without opening it. The names come from the kernel and from the user's
// folders, so any of them may be gone or out of reach by the time that it's used.
import file_details
import io
import system { FileTime }

pub data FileId { device: Int, inode: Int }

// A regular file. If a walk found it, a sample could have done so `delay` earlier.
pub data Measure { name: Text, id: FileId, size: Int, changed: FileTime, delay: Duration = 0s }

// `other` may be nothing at all.
pub type Sight = file(Measure) | folder | other

// Why a name couldn't be followed. Callers only differ in which of these they take for "not there".
pub type Obstacle =
  | missing   // It's gone, or a file has taken the place of a folder on the way.
  | bad_path  // The path is too long, or its links go round in a circle.
  | denied
  | fault

pub fn obstacle(failure: io.Error) -> Obstacle {
  match failure.reason {
    :missing | :not_folder => :missing
    :invalid => :bad_path
    :denied => :denied
    else => :fault
  }
}

// Doesn't follow a link. It fails if a file may be there but can't be seen, since an output folder
// has to own up to such gaps.
pub fn look_at(name: Str) -> Sight {
  metadata = file_details.metadata(system.any_path(name), follow: false) else return :other
  id = FileId { device: metadata.device, inode: metadata.inode }
  match metadata.kind {
    :file => :file(Measure { name, id, size: metadata.size, changed: metadata.changed })
    :folder => :folder
    else => :other
  }
}

// Like `look_at`, but takes what can't be seen to be missing, as a lone output is.
pub fn look_at_visible(name: Str) -> Sight {
  look_at(name) catch e {
    if obstacle(e) is :fault { fail e }
    :other
  }
}

pub fn names_in(folder: Str) -> List<Text> { io.list_names(system.any_path(folder)) }

// Returns none if the path leads nowhere. It fails if it's denied, so that the user can be told.
pub fn real_path(path: Path) -> Text? {
  io.real_path(path) catch e {
    if obstacle(e) is :denied | :fault { fail e }
    none
  }
}

// Like `real_path`, but also none if it's denied, as it is for a file in a private folder.
pub fn visible_real_path(path: Path) -> Text? {
  real_path(path) catch io.Error { reason: :denied, .. } { none }
}

pub fn is_real_path(name: Str) -> Bool { visible_real_path(system.any_path(name)) == name }
