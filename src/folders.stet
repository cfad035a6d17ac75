// Adds to each sample what has happened in the output folders.
import ./contents { Contents, Role }
import ./names { Naming }
import ./own_writing { OwnWriting }
import ./state { File, Sample }
import ./walk { Reach, Stretch, Walk, is_inside }

pub data Tally { folder: Text, files: Int, new_files: Int, has_gaps: Bool }

pub type Folders {
  walks: List<Walk> = [],
  contents: Contents = Contents.new(),
  found: List<File> = [],  // since the last sample
}

// The first sample gets all that's in the folders now, and so sets the sizes to beat. `tops` are
// the folders' real paths.
pub fn Folders.new(tops: [Text], naming: Naming, edit own: OwnWriting) -> Folders {
  var folders = Folders {}
  folders.measure(tops, :everything, Map(), naming, edit own)
  folders.contents.mark_as_old()
  folders
}

// `tops` are the folders that exist now.
pub fn Folders.add_to(
  edit self,
  edit sample: Sample,
  tops: [Text],
  reach: Reach,
  naming: Naming,
  edit own: OwnWriting,
) {
  sampled = Map.of(sample.files.filter(file => file.is_output()), file => (file.name, file.size))
  @measure(tops, reach, sampled, naming, edit own)
  sample.found = replace(edit @found, [])
  sample.files.append(@contents.differences(Set.of(sampled.keys())))
}

// Returns true if the latest sample measured every file in every folder.
pub fn Folders.is_complete(self) -> Bool { @walks.all(walk => walk.is_whole) }

pub fn Folders.tallies(self) -> List<Tally> {
  @walks.map(walk => Tally {
    folder: walk.top,
    files: walk.found.count(name => not @contents.is_log(name)),
    new_files: walk.found.count(name => not @contents.is_log(name) and not @contents.is_old(name)),
    has_gaps: not walk.gaps.is_empty(),
  })
}

// `sampled` has the sizes of the outputs that the sample has already, so that it gives no file two.
fn Folders.measure(
  edit self,
  tops: [Text],
  reach: Reach,
  sampled: Map<Text, Int>,
  naming: Naming,
  edit own: OwnWriting,
) {
  for stretch in @go_through(tops, reach) {
    for name in stretch.removed { @contents.note_removal(name) }
    for file in stretch.files {
      size = sampled.get(file.name) else own.size_of(file.id, file.size)
      if @contents.size_of(file.name) == size { continue }
      @contents.note(file.name, size, role_of(file.name, tops, naming))
      @found.push(File { name: file.name, access: :closed, size })
    }
  }
}

fn Folders.go_through(edit self, tops: [Text], reach: Reach) -> List<Stretch> {
  var stretches = List<Stretch>(), earlier = replace(edit @walks, [])
  for top in tops {
    known = earlier.find_where(walk => walk.top == top)
    @walks.push(if known is some(at) { earlier.remove(at) } else { Walk.new(top) })
  }

  for walk in earlier { stretches.push(Stretch { removed: walk.known() }) }
  for edit walk in @walks { stretches.push(walk.advance(reach)) }
  stretches
}

// A name that's only masked above the output folder can't pile up in it.
fn role_of(name: Str, tops: [Text], naming: Naming) -> Role {
  if naming.is_log(name) { return :log }
  steady = naming.steady_name(name)
  is_steady = tops.any(top => is_inside(name, top) and steady.ends_with(name[top.size..]))
  if is_steady { :output } else { :temporary }
}
