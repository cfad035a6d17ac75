// The outputs that were most recently seen open, which have places to be measured in every sample.
import ./disk
import ./names { Naming }
import ./own_writing { OwnWriting }
import ./state { File }

// Each costs a system call in every sample, and a batch job may write any number of files.
const most_followed = 256

pub type Followed {
  files: List<File> = [],  // as each was last seen, with the most recently open at the end
  // Temporary files that have gone, with the latest at the end. Most won't be back, so they have
  // places of their own. But one that only looks temporary may be.
  removed: List<File> = [],
}

// Leftover temporary files would pile up in the state, so they only count when they've grown since
// they were last seen.
pub data Measured { lasting: List<File> = [], grown_temporary: List<File> = [] }

pub fn Followed.new() -> Followed { Followed {} }

pub fn Followed.names(self) -> Set<Text> { Set.of(@files.map(file => file.name)) }

// Measures those that exist. Any that were `sampled` already give up their places.
pub fn Followed.measure(
  edit self,
  sampled: Set<Text>,
  naming: Naming,
  edit own: OwnWriting,
) -> Measured {
  var measured = Measured {}, returned = List<File>()
  removed_count = @removed.size
  for at, before in replace(edit @removed, []) + replace(edit @files, []) {
    if sampled.has(before.name) { continue }
    is_temporary = naming.is_temporary(before.name)
    if measure_closed(before.name, edit own) is some(file) {
      if at < removed_count { returned.push(file) } else { @files.push(file) }
      if not is_temporary {
        measured.lasting.push(file)
      } else if file.size > before.size {
        measured.grown_temporary.push(file)
      }
    } else if not is_temporary {
      @files.push(before)  // It may be written again.
    } else if not naming.is_log(before.name) {
      @removed.push(before)
    }
  }

  @files.append(returned)  // One that's back is among the most recent.
  @removed.remove_range(0, max(@removed.size - most_followed, 0))
  measured
}

// Makes these the most recent outputs, and returns those that lose their places, apart from logs.
pub fn Followed.add(edit self, open: [File], naming: Naming) -> List<File> {
  // Logs are counted apart, or new ones would push out the other outputs and so change the state.
  var logs = List<File>(), others = List<File>()
  for file in @files + open {
    if naming.is_log(file.name) { logs.push(file) } else { others.push(file) }
  }

  kept = others.split_off(max(others.size - most_followed, 0))
  @files = kept + logs.last_items(most_followed)
  others
}

// Returns none unless a regular file can be seen there.
pub fn measure_closed(name: Str, edit own: OwnWriting) -> File? {
  :file(found) = disk.look_at_visible(name) else return none
  File { name, access: :closed, size: own.size_of(found.id, found.size) }
}
