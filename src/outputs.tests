import file_details
import io
import system { FakeDisk }
import ./examples { closed, departed, reads, writes }
import ./fake_disk { put, remove }
import ./named { NamedOutputs }
import ./names { Patterns }

with Fs, Disk, FileInfo, FileControl = FakeDisk.new()

// Returns what's added to a sample that has these files open.
fn Outputs.additions(
  edit self,
  open_files: [File],
  naming: Naming = Naming {},
  named: [Path] = [],
) -> Sample {
  var sample = Sample { files: open_files }, own = OwnWriting.new(none)
  @add_to(edit sample, NamedOutputs.new(named).resolve(), naming, edit own)
  Sample { ..sample, files: sample.files[open_files.size..] }
}

// Returns just the files, where no output should have departed from its usual size.
fn Outputs.beside(
  edit self,
  open_files: [File],
  naming: Naming = Naming {},
  named: [Path] = [],
) -> List<File> {
  added = @additions(open_files, naming, named)
  expect added.departures == []
  added.files
}

type Replacement = nothing | file | folder | dangling_link | link_to_itself

table Place  | path: Str {
  plain      | "/m/work/job42/score.pdf"
  in_folder  | "/m/tmp/job42/score.pdf"
  capitals   | "/m/tmp/Violin.pdf"
  unfinished | "/m/score.7.part"
  by_pattern | "/m/draft-1.pdf"
}

type FileSize = Int where 0 <= it <= 9
type Deed = write(Place, FileSize) | remove(Place) | use_scratch_file

test "an output is followed once it has been seen open, even if it's removed for a while" {
  var outputs = Outputs.new()
  put("/m/score.pdf", 5)
  put("/m/score.ly", 5)
  expect outputs.beside([
    reads("/m/score.ly", 0),
    writes("/m/score.pdf", 5),
    writes("/m/score.pdf", 5),
  ]) == []
  expect outputs.beside([]) == [closed("/m/score.pdf", 5)]
  io.remove("/m/score.pdf")
  expect outputs.beside([]) == []
  put("/m/score.pdf", 9)
  expect outputs.beside([]) == [closed("/m/score.pdf", 9)]
}

test "a named output is followed from when it exists, and is never listed twice" {
  var outputs = Outputs.new()
  named: List<Path> = ["/m/score.pdf", "/m/../m/score.pdf"]
  expect outputs.beside([], named: named) == []
  put("/m/score.pdf", 5)
  expect outputs.beside([], named: named) == [closed("/m/score.pdf", 5)]
  expect outputs.beside([writes("/m/score.pdf", 5)], named: named) == []
  expect outputs.beside([], named: named) == [closed("/m/score.pdf", 5)]
}

test "a closed temporary file only shows when it grows" {
  var outputs = Outputs.new()
  put("/m/tmp123", 5)
  expect outputs.beside([writes("/m/tmp123", 5)]) == []
  expect outputs.beside([]) == []
  put("/m/tmp123", 6)
  expect outputs.beside([]) == [closed("/m/tmp123", 6)]
  expect outputs.beside([]) == []
}

test "of many outputs, the most recent are followed" {
  var outputs = Outputs.new()
  for page in 0..300 { put("/m/page{page}", 1) }
  _ = outputs.beside(List.filled_by(300, page => writes("/m/page{page}", 1)))
  expect outputs.beside([]) == List.filled_by(256, page => closed("/m/page{page + 44}", 1))
}

test "once an output has been pushed out, the rest only show when they grow, shrink or go" {
  var outputs = Outputs.new()
  for page in 0..300 {
    put("/m/page{page}", 5)
    _ = outputs.beside([writes("/m/page{page}", 5)])
  }

  _ = outputs.beside([])
  expect outputs.beside([]) == []
  put("/m/page99", 6)
  expect outputs.beside([]) == [closed("/m/page99", 6)]
  expect outputs.beside([]) == []
  put("/m/page99", 5)
  departures = [departed("/m/page99", 6)]
  expect outputs.additions([]) == Sample { files: [closed("/m/page99", 5)], departures }
  io.remove("/m/page99")
  expect outputs.additions([]) == Sample { departures }
  put("/m/page99", 6)
  expect outputs.beside([writes("/m/page99", 6)]) == []
  expect outputs.beside([]) == []
}

test "logs don't take the other outputs' places, however many there are" {
  var outputs = Outputs.new()
  naming = Naming { logs: Patterns.new(["*.log"]) }
  put("/m/score.pdf", 5)
  _ = outputs.beside([writes("/m/score.pdf", 5)], naming)
  for run in 0..300 { put("/m/{run}.log", 1) }
  _ = outputs.beside(List.filled_by(300, run => writes("/m/{run}.log", 1)), naming)
  expect outputs.beside([], naming)
    == [closed("/m/score.pdf", 5)] + List.filled_by(256, run => closed("/m/{run + 44}.log", 1))
}

test "a temporary file that has been removed takes no other output's place" {
  var outputs = Outputs.new()
  put("/m/score.pdf", 5)
  _ = outputs.beside([writes("/m/score.pdf", 5)])
  for draft in 0..300 { _ = outputs.beside([writes("/m/tmp{draft}", 1)]) }
  expect outputs.beside([]) == [closed("/m/score.pdf", 5)]
}

test "only a regular file with a path is followed" {
  var outputs = Outputs.new()
  named: List<Path> = ["/m"]
  put("/m/score.ly", 5)
  put("./(deleted)", 5)
  _ = outputs.beside([writes("(deleted)", 5)], named: named)
  expect outputs.beside([], named: named) == []
}

test "a followed output is gone once a file has taken its folder's place" {
  var outputs = Outputs.new()
  io.make_folders("/m/pages")
  io.save("/m/pages/1.pdf", "page")
  _ = outputs.beside([writes("/m/pages/1.pdf", 4)])
  io.remove_tree("/m/pages")
  io.save("/m/pages", "archive")
  expect outputs.beside([]) == []
}

test "the files in an output folder take no other output's place" {
  var outputs = Outputs.new()
  named: List<Path> = ["/m/out"]
  put("/m/outline.pdf", 5)
  _ = outputs.beside([writes("/m/outline.pdf", 5)], named: named)
  for page in 0..300 { put("/m/out/{page}", 1) }
  _ = outputs.beside(List.filled_by(300, page => writes("/m/out/{page}", 1)), named: named)
  expect outputs.beside([], named: named) == [closed("/m/outline.pdf", 5)]
}

test "whatever takes the place of an output or its folder, it's gone until it's written again" {
  place: Path = each("/m/pages", "/m/pages/1.pdf")
  replacement = each(Replacement.all)
  var outputs = Outputs.new()
  named: List<Path> = if each(false, true) { ["/m/pages/1.pdf"] } else { [] }
  io.make_folders("/m/pages")
  io.save("/m/pages/1.pdf", "page")
  _ = outputs.beside([writes("/m/pages/1.pdf", 4)], named: named)

  io.remove_tree(place)
  match replacement {
    :nothing => {}
    :file => io.save(place, "x")
    :folder => io.make_folders(place)
    :dangling_link => file_details.make_symlink("/m/missing", place)
    :link_to_itself => file_details.make_symlink(place, place)
  }

  is_rewritten = Fs.files.has("/m/pages/1.pdf")
  expect outputs.beside([], named: named)
    == if is_rewritten { [closed("/m/pages/1.pdf", 1)] } else { [] }

  io.remove_tree(place)
  io.make_folders("/m/pages")
  io.save("/m/pages/1.pdf", "pages")
  expect outputs.beside([], named: named) == [closed("/m/pages/1.pdf", 5)]
}

test "wherever an output is kept, and whatever became of it, a sample shows each new greatest size" (
  deeds: List<Deed>,
) {
  naming = Naming { temporary: Patterns.new(["draft-*"]) }
  var outputs = Outputs.new(), greatest = List.filled(Place.all.size, 0)
  for place in Place.all { put(place.path, 0) }
  _ = outputs.beside(Place.all.map(place => writes(place.path, 0)), naming)
  for at, deed in deeds {
    var open = List<File>()
    match deed {
      :write(place, size) => put(place.path, size)
      :remove(place) => remove(place.path)
      :use_scratch_file => open.push(writes("/m/tmp/S{at}x.ps", 1))
    }

    shown = outputs.beside(open, naming)
    if deed is :write(place, size) and size > greatest[Int(place)] {
      expect shown.has(closed(place.path, size))
      greatest[Int(place)] = size
    }
  }
}

test "an output that's remade in every round outlasts any number of scratch files" {
  path = each(Place.all).path
  naming = Naming { temporary: Patterns.new(["draft-*"]) }
  var outputs = Outputs.new()
  _ = outputs.beside([writes(path, 0)], naming)
  for round in 1..=4 {
    remove(path)
    _ = outputs.beside(List.filled_by(200, n => writes("/m/tmp/S{round}x{n}.ps", 1)), naming)
    expect outputs.beside([], naming) == []
    put(path, round)
    expect outputs.beside([], naming) == [closed(path, round)]
  }
}
