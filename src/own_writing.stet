// The process may write or read the file that the reports go to, such as nohup.out. This gives that
// file's size and offsets as they would be without the reports.
import ./disk { FileId }
import ./proc { OpenFile }
import ./state { Access }

data ByteRange { start: Int, end: Int }

pub type OwnWriting {
  file: FileId?,
  reports: List<ByteRange> = [],  // what the reports have added to the file, in order
  // What the last sample's real size and offsets were given as. They stay so until the process
  // moves them, even if the file is cut short, or a report moves them across more than its own
  // bytes.
  size: (Int, Int)? = none,
  offsets: Map<(Access, Int), Int> = Map(),
}

// `file` is none if the reports don't go to a file.
pub fn OwnWriting.new(file: FileId?) -> OwnWriting { OwnWriting { file } }

// Notes a report of `length` bytes, from the watcher's own descriptor before and after it.
pub fn OwnWriting.note(edit self, before: OpenFile, after: OpenFile, length: Int) {
  (start, end) = (after.file.offset - length, after.file.offset)
  size = @size_of(before.id, before.file.size)
  is_only_write = start == before.file.offset or start == before.file.size

  // After one redirection for both, the process has the same offset as the watcher.
  shared = if is_only_write { @offsets.get((:writing, before.file.offset)) } else { none }
  if shared is some(offset) { @offsets[(:writing, end)] = offset }
  if end <= before.file.size { return }

  // A write past the end leaves a gap, which the process's next one would only have left if shared.
  has_own_gap = is_only_write and shared is none
  first = if has_own_gap { before.file.size } else { max(start, before.file.size) }
  @reports.push(ByteRange { start: first, end })
  if is_only_write { @size = (end, size) }
}

// Takes the reports out of all the files that are open in a sample.
pub fn OwnWriting.discount(edit self, edit files: List<OpenFile>) {
  for found in files {
    if found.id == @file and found.file.is_output() { @note_writer(found) }
  }

  var offsets = Map<(Access, Int), Int>()
  for edit found in files {
    if found.id != @file { continue }
    edit file = found.file
    if file.is_output() { file.size = @size_of(found.id, file.size) }
    key = (file.access, file.offset)
    file.offset = @offsets.get(key) else @without_reports(file.offset)
    offsets[key] = file.offset
  }

  @offsets = offsets
}

// Takes the reports out of any output's size.
pub fn OwnWriting.size_of(edit self, id: FileId, real_size: Int) -> Int {
  if id != @file { return real_size }
  if @size is some((last, given)) and last == real_size { return given }

  // A writer that's at the new end has just written, even if it was at that offset before.
  @offsets.swap_remove((:writing, real_size))
  @forget_beyond(real_size)
  size = @without_reports(real_size)
  @size = (real_size, size)
  size
}

// A process that doesn't append writes over the reports, and those bytes are then its own.
fn OwnWriting.note_writer(edit self, writer: OpenFile) {
  @forget_beyond(writer.file.size)
  offset = writer.file.offset
  if @offsets.has((:writing, offset)) { return }
  for edit report in @reports {
    if report.start < offset < report.end {
      report.start = offset
      @size = none
    }
  }
}

// A file that no longer reaches the end of a report has been cut short, or written afresh.
fn OwnWriting.forget_beyond(edit self, size: Int) { @reports.retain(report => report.end <= size) }

fn OwnWriting.without_reports(self, position: Int) -> Int {
  position - @reports.sum(report => position.clamp(report.start, report.end) - report.start)
}
