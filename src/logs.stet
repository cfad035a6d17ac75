// Keeps track of the logs that are open, since one may be rotated or removed during a night's
// watch.
import ./names { Naming, last_part }
import ./proc { FileId, OpenFile }
import ./state { File }

// `open` has the logs in the last sample, under the names by which they were marked.
pub type Logs { open: Map<FileId, File> = Map() }

pub fn Logs.new() -> Logs { Logs {} }

// Returns a sample's files. A log that has been moved aside keeps the name that marks it.
pub fn Logs.follow(edit self, open_files: [OpenFile], naming: Naming) -> List<File> {
  var files = List<File>(), still_open = Map<FileId, File>()
  for found in open_files {
    var file = found.file
    if @open.get(found.id) is some(log) and is_moved_aside(log, file) { file.name = log.name }
    if file.is_output() and naming.is_log(file.name) { still_open[found.id] = file }
    files.push(file)
  }

  @open = still_open
  files
}

// The same inode isn't enough, since a new output often gets that of a log that was just removed.
fn is_moved_aside(log: File, now: File) -> Bool {
  if now.name == "(deleted)" { return not now.is_output() or now.size >= log.size }
  last_part(now.name).starts_with(last_part(log.name))
}
