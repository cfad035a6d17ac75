// Goes through the regular files in a folder, at any depth. It opens none, and follows no link. A
// round of a large folder is spread over many samples.
import system { FileTime }
import ./disk { Measure }

// What a walk has come across, and the files from its last round that are no longer there.
pub data Survey { files: List<Measure> = [], removed: List<Text> = [] }

// How far to go: all the way round from the top, or on through at most so many names.
pub type Reach = everything | names(Int)

// One sample's look at the folders, at a time by the clock and by the watch.
pub data Look { reach: Reach, moment: Moment, time: Duration }

// A file's times come from a clock that may be this far behind.
const file_clock_tick = 10ms

pub type Walk {
  pub readonly top: Text,                 // a real path
  pub readonly found: Set<Text> = Set(),  // the files in this round
  pub readonly gaps: List<Text> = [],     // what couldn't be listed or measured in this round
  pub readonly is_whole: Bool = false,    // whether the latest survey was a whole round
  expected: Set<Text> = Set(),            // the earlier rounds' files that this one hasn't found
  pending: List<Text> = [],
  looks: List<Look> = [],  // those after the one in which the last whole round began
  round_start: Size = 0,   // how many of them there were when this round began
}

pub fn Walk.new(top: Str) -> Walk { Walk { top } }

pub fn is_inside(name: Str, folder: Str) -> Bool {
  name.strip_prefix(folder.trim_suffix("/"))?.starts_with("/") == true
}

pub fn Walk.advance(edit self, look: Look) -> Survey {
  // A survey is only whole if it began at the top and left nothing, and it is when it has to be.
  claim if @is_whole {
    @pending.is_empty() and (look.reach is :everything or (old @pending).is_empty())
  }

  claim if look.reach is :everything { @is_whole }

  @looks.push(look)
  is_from_top = look.reach is :everything or @pending.is_empty()
  if is_from_top { @begin_round() }
  var survey = Survey {}, visits = 0
  while not (look.reach is :names(most) and visits >= most) and @pending.pop() is some(name) {
    visits += 1
    file = @visit(name) catch failure {
      if disk.obstacle(failure) is not :missing { @gaps.push(name) }
      continue
    }

    if file is some(measure) {
      survey.files.push(Measure { ..measure, delay: look.time - @first_chance(measure).time })
    }
  }

  @is_whole = is_from_top and @pending.is_empty()
  if @pending.is_empty() { survey.removed = @end_round() }
  survey
}

fn Walk.begin_round(edit self) {
  unfound = replace(edit @expected, replace(edit @found, Set()))
  @expected.add_all(unfound)
  @gaps.clear()
  @pending = [@top]
  @round_start = @looks.size
}

// Returns the files that have been removed. One that's out of sight may still be there.
fn Walk.end_round(edit self) -> List<Text> {
  removed = @expected.filter(name => not @is_hidden(name)).into_list()
  for name in removed { @expected.swap_remove(name) }
  @looks.remove_range(0, @round_start)
  removed
}

fn Walk.visit(edit self, name: Str) -> Measure? {
  match disk.look_at(name) {
    :file(measure) => {
      @expected.swap_remove(name)
      @found.add(name)
      return measure
    }
    :folder => for entry in disk.names_in(name) { @pending.push("{name.trim_suffix("/")}/{entry}") }
    :other => {}
  }

  none
}

// Returns the first look that could have found the file as it is now.
fn Walk.first_chance(self, file: Measure) -> Look {
  at = @looks.partition_point(look => FileTime.of(look.moment - file_clock_tick) < file.changed)
  @looks[min(at, @looks.size - 1)]
}

fn Walk.is_hidden(self, name: Str) -> Bool { @gaps.any(gap => name == gap or is_inside(name, gap)) }

// Returns every file that's taken to be in the folder.
pub fn Walk.known(self) -> List<Text> { @found.keys() + @expected.keys() }

// Measures one file out of turn. `size` is the one that it last had.
pub fn Survey.look_again(edit self, name: Str, size: Int?) {
  // A link may have taken the place of a folder on its path.
  {
    if disk.look_at(name) is :file(measure) and (measure.size == size or disk.is_real_path(name)) {
      @files.push(measure)
    } else {
      @removed.push(name)
    }
  } catch _ {}  // The walk will note it as a gap.
}
