fn Contents.shown(edit self) -> Set<ClosedOutput> { Set.of(@differences(Set())) }

test "a file only shows while it's smaller than it has been, or removed" {
  var contents = Contents.new()
  for size in [100, 900] {
    contents.note("a", size, :output)
    expect contents.shown().is_empty()
  }

  contents.note("a", 800, :output)
  expect contents.shown() == Set.of([ClosedOutput { name: "a", size: 800, usual: 900 }])
  expect contents.differences(Set.of(["a"])) == []
  contents.note_removal("a")
  expect contents.shown() == Set.of([ClosedOutput { name: "a", size: none, usual: 900 }])
  contents.note("a", 900, :output)
  expect contents.shown().is_empty()
}

test "a temporary file or a log never shows" {
  var contents = Contents.new()
  role = each(Role.temporary, Role.log)
  for size in [900, 800] { contents.note("a", size, role) }
  expect contents.shown().is_empty()
  contents.note_removal("a")
  expect contents.shown().is_empty()
}

fn Contents.set(edit self, file: Int, size: Int?) {
  if size is some(bytes) { @note("{file}", bytes, :output) } else { @note_removal("{file}") }
}

type Small = Int where 0 <= it <= 2

test "without growth, two states are the same just when the contents are" (
  changes: List<(Small, Small?)>,
) {
  var contents = Contents.new(), sizes = List.filled(3, Int.of(2))
  for file in 0..3 { contents.set(file, 2) }
  var earlier: List<(List<Int?>, Set<ClosedOutput>)> = [(sizes, contents.shown())]
  for (file, size) in changes {
    contents.set(file, size.map(bytes => Int(bytes)))
    sizes[file] = size.map(bytes => Int(bytes))
    shown = contents.shown()
    expect earlier.all(((old_sizes, old_shown)) => (old_sizes == sizes) == (old_shown == shown))
    earlier.push((sizes, shown))
  }
}

// Gives a thousand files this size, and returns what shows once that's over.
fn Contents.set_all(edit self, size: Int?) -> Set<ClosedOutput> {
  for file in 0..1000 { @set(file, size) }
  _ = @shown()
  @shown()
}

test "a folder that's emptied and filled again leaves a small state" {
  var contents = Contents.new()
  expect contents.set_all(900).size == 0
  expect contents.set_all(none).size == 256
  expect contents.set_all(900).size == 256
}

test "a loop over any number of files comes to repeat its states, which growth makes small again" {
  var contents = Contents.new()
  other_size: Int? = each(none, 800)
  _ = contents.set_all(900)
  trips = List.filled_by(6, _ => (contents.set_all(other_size), contents.set_all(900)))
  expect trips[3] == trips[4] and trips[4] == trips[5] and trips[5].0 != trips[5].1

  contents.set(0, 901)
  shown = contents.set_all(700)
  expect shown.size == 256 and shown.all(output => output.size == 700 and output.usual is not none)
}

test "files that change together show at once the first time, and after that when they've stopped" {
  var contents = Contents.new()
  _ = contents.set_all(900)
  for pair in 0..5 {
    for file in [2 * pair, 2 * pair + 1] { contents.set(file, none) }
    expect contents.shown().size == 2 * pair + 2
  }

  for (first, count) in [(0, 2), (2, 1), (3, 6), (9, 1)] {
    for file in first..first + count { contents.set(file, 900) }
    expect contents.shown().size == 10
  }

  expect contents.shown().is_empty()
}
