// Adds to each sample what has happened in the output folders.
import ./contents { Contents, Role }
import ./disk { Measure }
import ./logs { FolderLogs }
import ./names { Naming }
import ./own_writing { OwnWriting }
import ./pile { Pile }
import ./state { File, Finding, Sample }
import ./walk { Look, Survey, Walk, is_inside }

pub data Tally { folder: Text, files: Int, new_files: Int, has_gaps: Bool }

// However large the folders are, this many of their files are measured in every sample.
const most_recent = 256

pub type Folders {
  walks: List<Walk> = [],
  contents: Contents = Contents.new(),
  logs: FolderLogs = FolderLogs.new(),
  pile: Pile = Pile.new(),
  recent: List<Text> = [],    // the files that are measured in every sample, with the latest last
  found: List<Finding> = [],  // since the last sample
}

// The first sample gets all that's in the folders now, and so sets the sizes to beat. `tops` are
// the folders' real paths.
pub fn Folders.new(tops: [Text], naming: Naming, edit own: OwnWriting) -> Folders {
  var folders = Folders {}
  look = Look { reach: :everything, moment: Clock.now(), time: 0s }
  folders.measure(tops, look, Map(), naming, edit own)
  folders.contents.mark_as_old()
  folders
}

// `tops` are the folders that exist now.
pub fn Folders.add_to(
  edit self,
  edit sample: Sample,
  tops: [Text],
  look: Look,
  naming: Naming,
  edit own: OwnWriting,
) {
  sampled = Map.of(sample.files.filter(file => file.is_output()), file => (file.name, file.size))
  @measure(tops, look, sampled, naming, edit own)
  sample.found = replace(edit @found, []).reversed()
  for output in take @contents.differences(Set.of(sampled.keys())) { output.add_to(edit sample) }
  if not tops.is_empty() { @pile.show(edit sample, naming) }
}

// Returns true if the latest sample measured every file in every folder.
pub fn Folders.is_complete(self) -> Bool { @walks.all(walk => walk.is_whole) }

pub fn Folders.tallies(self) -> List<Tally> {
  @walks.map(walk => Tally {
    folder: walk.top,
    files: walk.found.count(name => not @contents.is_log(name)),
    new_files: walk.found.count(name => not @contents.is_log(name) and not @contents.is_old(name)),
    has_gaps: not walk.gaps.is_empty(),
  })
}

// `sampled` has the sizes of the outputs that the sample has already, so that it gives no file two.
fn Folders.measure(
  edit self,
  tops: [Text],
  look: Look,
  sampled: Map<Text, Int>,
  naming: Naming,
  edit own: OwnWriting,
) {
  // A log that's elsewhere may be rotated into a folder.
  open = sampled.keys().filter(name => tops.any(top => is_inside(name, top) or naming.is_log(name)))
  survey = @go_through(tops, look, open)
  removed = survey.removed.filter(name => @contents.size_of(name) is not none)
  for name in removed { @contents.note_removal(name) }

  var changed = List<Measure>()
  for file in survey.files {
    size = sampled.get(file.name) else own.size_of(file.id, file.size)
    if not @contents.has(file.name, size, file.changed) { changed.push(Measure { ..file, size }) }
  }

  changed.sort_by(file => file.changed)
  for file in changed { @note(file, tops, naming) }
  @note_recent(removed + changed.map(file => file.name) + open)
}

fn Folders.note(edit self, measure: Measure, tops: [Text], naming: Naming) {
  name = @logs.follow(measure.id, measure.name, naming)
  if @contents.size_of(measure.name) != measure.size {
    file = File { name, access: :closed, size: measure.size }
    @found.push(Finding { file, delay: measure.delay, local_name: local_name(name, tops, naming) })
  }

  @contents.note(measure.name, measure.size, role_of(name, tops, naming), measure.changed)
}

fn Folders.note_recent(edit self, touched: [Text]) {
  var recent = Set<Text>()
  for name in reverse @recent + touched {
    if recent.size == most_recent { break }
    if @contents.may_be_step(name) { recent.add(name) }
  }

  @recent = recent.into_list().reversed()
}

// Measures the recent and the `open` files, and goes on with each folder's walk. Those files come
// first, so that they're seen as they were beside the process, however long the walks take.
fn Folders.go_through(edit self, tops: [Text], look: Look, open: [Text]) -> Survey {
  var whole = Survey {}
  first = Set.of(@recent.filter(name => tops.any(top => is_inside(name, top))) + open)
  for name in first { whole.look_again(name, @contents.size_of(name)) }

  var surveys = List<Survey>(), earlier = replace(edit @walks, [])
  for top in tops {
    known = earlier.find_where(walk => walk.top == top)
    @walks.push(if known is some(at) { earlier.remove(at) } else { Walk.new(top) })
  }

  for walk in earlier { surveys.push(Survey { removed: walk.known() }) }
  for edit walk in @walks { surveys.push(walk.advance(look)) }
  for survey in surveys {
    whole.files.append(survey.files.filter(file => not first.has(file.name)))
    whole.removed.append(survey.removed.filter(name => not first.has(name)))
  }

  whole
}

// This asks more of a temporary file than `Naming.is_temporary` does. Its name has to be masked
// below the output folder, since one that's only masked above it can't pile up there.
fn role_of(name: Str, tops: [Text], naming: Naming) -> Role {
  if naming.is_log(name) { return :log }
  steady = naming.steady_name(name)
  is_steady = tops.any(top => is_inside(name, top) and steady.ends_with(name[top.size..]))
  if is_steady { :output } else { :temporary }
}

// The innermost folder decides, so naming one around it takes nothing away.
fn local_name(name: Str, tops: [Text], naming: Naming) -> Text? {
  steady = naming.steady_name(name)
  if steady == name { return none }
  fixed = try tops.filter(top => is_inside(name, top)).map(top => top.size).max()
  local = naming.steady_name(name, fixed)
  if local == steady { none } else { local }
}
