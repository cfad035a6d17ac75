// Adds to each sample the closed outputs that aren't in an output folder. Many programs open one
// only for an instant, which few samples would catch.
//
// A named file is always measured. One that was seen open is measured while it has a place among
// the followed ones, and after that it takes turns with the others that were pushed out.
import ./crowd { Crowd }
import ./followed { Followed, measure_closed }
import ./named { Targets }
import ./names { Naming }
import ./own_writing { OwnWriting }
import ./state { File, Sample }
import ./walk { is_inside }

pub type Outputs {
  followed: Followed = Followed.new(),
  pushed_out: Rotation = Rotation {},  // all that have ever lost their places
  crowd: Crowd = Crowd.new(),
}

pub fn Outputs.new() -> Outputs { Outputs {} }

// The sample has the files that are open, and its outputs are followed from now on.
pub fn Outputs.add_to(
  edit self,
  edit sample: Sample,
  targets: Targets,
  naming: Naming,
  edit own: OwnWriting,
) {
  open = sample.files.filter(file => file.is_output())
  var sampled = Set.of(open.map(file => file.name))
  for name in targets.files {
    if sampled.add(name) and measure_closed(name, edit own) is some(file) {
      sample.files.push(file)
    }
  }

  var measured = @followed.measure(sampled, naming, edit own)
  sample.files.append(measured.grown_temporary)

  leaving = @followed.add(worth_following(open, targets.folders), naming)
  placed = @followed.names()
  if leaving.any(file => not naming.is_temporary(file.name)) {
    @settle(edit sample, edit measured.lasting, placed)
  }

  @push_out(leaving)
  due = @pushed_out.next_turn().filter(name => not placed.has(name) and not sampled.has(name))
  @add_grown(edit sample, due.filter_map(name => measure_closed(name, edit own)))
  for output in take @crowd.differences(measured.lasting, sampled) { output.add_to(edit sample) }
}

// Returns each output once, unless it has no path, or a folder's walk will find it.
fn worth_following(open: [File], folders: [Text]) -> List<File> {
  var by_name = Map<Text, File>()
  for file in open {
    if folders.any(folder => is_inside(file.name, folder)) { continue }
    if file.name.starts_with("/") { by_name[file.name] = file }
  }

  by_name.values()
}

// Settles the outputs that still have places, and takes the others out of `lasting`.
fn Outputs.settle(edit self, edit sample: Sample, edit lasting: List<File>, placed: Set<Text>) {
  @crowd.settle(placed)
  @add_grown(edit sample, lasting.filter(file => not placed.has(file.name)))
  lasting.retain(file => placed.has(file.name))
}

fn Outputs.push_out(edit self, leaving: [File]) {
  for file in leaving {
    @pushed_out.names[file.name] = ()
    _ = @crowd.note_growth(file)  // A sample has had this size.
  }
}

// An output that has lost its place is only in a sample when it has grown.
fn Outputs.add_grown(edit self, edit sample: Sample, unplaced: [File]) {
  for file in unplaced {
    if @crowd.note_growth(file) { sample.files.push(file) }
  }
}

// A loop takes a sample for each output that it's seen to open, so turns of this size get round
// them many times in each trip.
const names_per_turn = 32

// Names that take turns. `last` is the position of the latest to have had one.
type Rotation { names: Map<Text, ()> = Map(), last: Size = 0 }

fn Rotation.next_turn(edit self) -> List<Text> {
  List.filled_by(min(@names.size, names_per_turn), _ => {
    @last = (@last + 1) % @names.size
    copy @names.key_at(@last)
  })
}
