// Decides what a state has of the closed outputs that are followed. That's all of them, until there
// are too many to follow. Which ones are followed then depends on which the samples happened to
// catch open, and so differs from trip to trip. So whenever one is pushed out, the rest are
// settled. usual.stet compares these rules with those for an output folder's `Contents`.
import ./growth { Greatest }
import ./state { File }
import ./usual { ClosedOutput }

pub type Crowd {
  usual: Map<Text, Int> = Map(),
  settling: Set<Text> = Set(),  // One that's open isn't settled until it has been closed.
  greatest: Greatest = Greatest.new(),
}

pub fn Crowd.new() -> Crowd { Crowd {} }

pub fn Crowd.settle(edit self, take names: Set<Text>) {
  @usual.clear()
  @settling = names
}

// Returns true if the output is larger than it has ever been while closed. That always has to show.
pub fn Crowd.note_growth(edit self, file: File) -> Bool { @greatest.note([file]) is not none }

// `closed` are the followed outputs that exist, apart from those that were `sampled` already.
pub fn Crowd.differences(edit self, closed: [File], sampled: Set<Text>) -> List<ClosedOutput> {
  var shown = List<ClosedOutput>(), present = Set<Text>()
  for file in closed {
    if @settling.has(file.name) { @usual[file.name] = file.size }
    if edit @usual.get(file.name) is some(usual) {
      usual = max(usual, file.size)
      present.add(file.name)
    }

    usual = @usual.get(file.name)
    if @note_growth(file) or usual != file.size {
      shown.push(ClosedOutput { name: file.name, size: file.size, usual })
    }
  }

  @settling.retain(name => sampled.has(name))
  for name, usual in @usual {
    if not present.has(name) and not sampled.has(name) {
      shown.push(ClosedOutput { name, size: none, usual })
    }
  }

  shown
}
