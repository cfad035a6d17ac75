// Keeps track of the logs that are open, since one may be rotated or removed during a night's
// watch.
import ./disk { FileId }
import ./names { Naming, last_part }
import ./proc { OpenFile }
import ./state { File }

// A sample can miss a log that's open, while a shell moves it from one descriptor to another. So a
// log is only forgotten once its inode has turned up as another output.
pub type Logs {
  known: Map<FileId, File> = Map(),  // as each was last written, under the name that marked it
  open: Set<FileId> = Set(),         // those that the last sample had
}

pub fn Logs.new() -> Logs { Logs {} }

// Returns a sample's files. A log that has been moved aside keeps the name that marks it.
pub fn Logs.follow(edit self, open_files: [OpenFile], naming: Naming) -> List<File> {
  files =
    open_files.map(found => File { ..found.file, name: @marked_name(found) else found.file.name })
  @open.clear()
  for at, file in files {
    id = open_files[at].id
    if naming.is_log(file.name) {
      @open.add(id)
      if file.is_output() { @known[id] = file }
    } else if file.is_output() and not @open.has(id) {
      @known.swap_remove(id)
    }
  }

  files
}

// The same inode isn't enough, since a new output often gets that of a log that was just removed.
fn Logs.marked_name(self, found: OpenFile) -> Text? {
  (log, now) = (try @known.get(found.id), found.file)
  was_open = @open.has(found.id)
  is_smaller = now.is_output() and now.size < log.size
  is_moved_aside = if now.name == "(deleted)" {
    // After a gap it could be a scratch file, but one of those is opened to be read back.
    not is_smaller and (was_open or found.is_write_only)
  } else {
    is_rotated(log.name, now.name) and (was_open or not is_smaller)
  }

  if is_moved_aside { log.name } else { none }
}

fn is_rotated(log: Str, name: Str) -> Bool { last_part(name).starts_with(last_part(log)) }

// The logs that have been seen in output folders. A rotated one stays there under its new name,
// where it would pass for a new output.
pub type FolderLogs { marked_as: Map<FileId, Text> = Map() }

pub fn FolderLogs.new() -> FolderLogs { FolderLogs {} }

// Returns the name that marks the file if it's a log, and otherwise its own.
pub fn FolderLogs.follow(edit self, id: FileId, name: Str, naming: Naming) -> Text {
  if naming.is_log(name) {
    @marked_as[id] = name
  } else if @marked_as.get(id) is some(log) and is_rotated(log, name) {
    return log
  }

  name
}
