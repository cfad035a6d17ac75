// Keeps an eye on outputs while they're closed. Many programs open one only for an instant, which
// few samples would catch.
import ./crowd { Crowd }
import ./disk
import ./names { Naming }
import ./own_writing { OwnWriting }
import ./state { File, Sample }
import ./walk { is_inside }

// Each costs a system call in every sample, and a batch job may write any number of files.
const most_followed = 256

// Those that have lost their places are looked at in turn, and only for growth. A loop takes a
// sample for each output that it's seen to open, so this gets round them many times in each trip.
const most_revisited = 32

pub type Outputs {
  named: List<Path>,  // The user gave these, and they needn't exist yet.
  folders: Map<Size, Text> = Map(),  // the real path of each that's a folder, by its place there
  followed: List<File> = [],  // as each was last seen, with the most recently open at the end
  // Temporary files that have gone, with the latest at the end. Most won't be back, so they have
  // places of their own. But one that only looks temporary may be.
  removed: List<File> = [],
  pushed_out: Map<Text, ()> = Map(),  // all that have ever lost their places
  last_revisited: Size = 0,           // a position in those
  crowd: Crowd = Crowd.new(),
}

pub fn Outputs.new(named: [Path]) -> Outputs { Outputs { named } }

// Returns the real paths of the named outputs that are folders now, each once.
pub fn Outputs.find_folders(edit self) -> List<Text> {
  var folders = Map<Size, Text>()
  for at, path in @named {
    found = disk.real_path(path) catch e {
      // A folder that has been shut off is one that can't be listed, and the watch goes on.
      if e.reason is not :denied { fail e }
      folders[at] = @folders.get(at) else fail e
      continue
    }

    if found is some(name) and disk.look_at_visible(name) is :folder { folders[at] = name }
  }

  @folders = folders
  Set.of(folders.values()).into_list()
}

// Notes the outputs among a sample's files, and adds what it needs of the other known outputs.
// Those in the folders that were last found are only followed here if they're named.
pub fn Outputs.add_to(edit self, edit sample: Sample, naming: Naming, edit own: OwnWriting) {
  open_outputs = sample.files.filter(file => file.is_output())
  var accounted_for = Set.of(open_outputs.map(file => file.name))
  var closed = List<File>()
  for at, path in @named {
    if @folders.has(at) { continue }
    name = disk.real_path(path) else continue
    if accounted_for.add(name) and measure_closed(name, edit own) is some(file) {
      closed.push(file)
    }
  }

  var lasting = List<File>()
  for (file, has_grown) in @measure_followed(accounted_for, naming, edit own) {
    // Leftover temporary files would pile up in the state, so only their growth is shown.
    if not naming.is_temporary(file.name) {
      lasting.push(file)
    } else if has_grown {
      closed.push(file)
    }
  }

  var added = Map<Text, File>()
  for file in open_outputs {
    if @folders.any((_, folder) => is_inside(file.name, folder)) { continue }
    if file.name.starts_with("/") { added[file.name] = file }
  }

  leaving = @follow(added.values(), naming)
  sample.files.append(closed)
  @thin_out(edit sample, lasting, leaving, accounted_for, naming, edit own)
}

// Adds what a sample needs of the `lasting` outputs, which are closed, and of those that have
// lost their places. The ones that are `leaving` have just done so.
fn Outputs.thin_out(
  edit self,
  edit sample: Sample,
  take lasting: List<File>,
  leaving: [File],
  accounted_for: Set<Text>,
  naming: Naming,
  edit own: OwnWriting,
) {
  var grown = List<File>()
  followed = Set.of(@followed.map(file => file.name))
  if leaving.any(file => not naming.is_temporary(file.name)) {
    grown = lasting.filter(file => not followed.has(file.name) and @crowd.note_growth(file))
    lasting.retain(file => followed.has(file.name))
    @crowd.settle(followed)
  }

  for file in leaving {
    @pushed_out[file.name] = ()
    _ = @crowd.note_growth(file)  // A sample has had this size.
  }

  for name in @next_to_revisit() {
    if followed.has(name) or accounted_for.has(name) { continue }
    if measure_closed(name, edit own) is some(file) and @crowd.note_growth(file) {
      grown.push(file)
    }
  }

  sample.files.append(grown)
  for output in @crowd.differences(lasting, accounted_for) { output.add_to(edit sample) }
}

fn Outputs.next_to_revisit(edit self) -> List<Text> {
  List.filled_by(min(@pushed_out.size, most_revisited), _ => {
    @last_revisited = (@last_revisited + 1) % @pushed_out.size
    copy @pushed_out.key_at(@last_revisited)
  })
}

// Returns the followed outputs that exist, and whether each is larger than when it was last seen.
// Those that are `accounted_for` give up their places.
fn Outputs.measure_followed(
  edit self,
  accounted_for: Set<Text>,
  naming: Naming,
  edit own: OwnWriting,
) -> List<(File, Bool)> {
  var measured = List<(File, Bool)>(), followed = List<File>(), removed = List<File>()
  for before in @removed + @followed {
    if accounted_for.has(before.name) { continue }
    if measure_closed(before.name, edit own) is some(file) {
      measured.push((file, file.size > before.size))
      followed.push(file)
    } else if not naming.is_temporary(before.name) {
      followed.push(before)  // It may be written again.
    } else if not naming.is_log(before.name) {
      removed.push(before)
    }
  }

  // One that's back is among the most recent.
  was_removed = Set.of(@removed.map(file => file.name))
  @followed = followed.sorted_by(file => was_removed.has(file.name))
  @removed = removed.last_items(most_followed)
  measured
}

// Makes these the most recent outputs, and returns those that lose their places, apart from logs.
fn Outputs.follow(edit self, files: [File], naming: Naming) -> List<File> {
  // Logs are counted apart, or new ones would push out the other outputs and so change the state.
  var logs = List<File>(), others = List<File>()
  for file in @followed + files {
    if naming.is_log(file.name) { logs.push(file) } else { others.push(file) }
  }

  kept = others.split_off(max(others.size - most_followed, 0))
  @followed = kept + logs.last_items(most_followed)
  others
}

fn measure_closed(name: Str, edit own: OwnWriting) -> File? {
  :file(found) = disk.look_at_visible(name) else return none
  File { name, access: :closed, size: own.size_of(found.id, found.size) }
}
