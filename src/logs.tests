import ./examples { reads, writes }
import ./names { Patterns }

// Takes a sample of files that all have one inode.
fn Logs.see(edit self, files: [File], is_write_only: Bool = false) -> List<File> {
  open_files =
    files.map(file => OpenFile { file, id: FileId { device: 1, inode: 7 }, is_write_only })
  @follow(open_files, Naming { logs: Patterns.new(["*.log"]) })
}

test "a log keeps its name while it's rotated and then removed, for its readers too" {
  var logs = Logs.new()
  for size, name in ["/m/run.log", "/m/run.log.1", "/m/run.log.2", "(deleted)", "(deleted)"] {
    expect logs.see([writes(name, size), reads(name, 0)])
      == [writes("/m/run.log", size), reads("/m/run.log", 0)]
  }
}

test "a scratch file that gets a log's inode isn't that log, if it's smaller or comes later" {
  var logs = Logs.new()
  _ = logs.see([writes("/m/run.log", 50)])
  is_later = each(false, true)
  if is_later { _ = logs.see([]) }
  scratch = writes("(deleted)", if is_later { 60 } else { 49 })
  expect logs.see([scratch]) == [scratch]
}

test "an output that isn't a log goes by its present name" {
  var logs = Logs.new()
  for name in ["/m/score.pdf", "/m/score.pdf.1", "(deleted)"] {
    expect logs.see([writes(name, 5)]) == [writes(name, 5)]
  }
}

test "a rotated log stays marked after a sample has missed it" {
  var logs = Logs.new()
  _ = logs.see([writes("/m/run.log", 5)])
  _ = logs.see([])
  expect logs.see([writes("/m/run.log.1", 6)]) == [writes("/m/run.log", 6)]
}

type Fate = missed | written | rotated | removed

test "a log that's open stays marked, whichever samples miss it" (fates: List<Fate>) {
  var logs = Logs.new(), name = "/m/run.log"
  _ = logs.see([writes(name, 0)])
  for size, fate in fates {
    if fate is :rotated and name != "(deleted)" { name = "/m/run.log.{size}" }
    if fate is :removed { name = "(deleted)" }
    if fate is :missed { _ = logs.see([]) }
    if fate is :written {
      expect logs.see([writes(name, size)], is_write_only: true) == [writes("/m/run.log", size)]
    }
  }
}

test "a smaller output that later gets a log's inode isn't that log, even once it's larger" {
  var logs = Logs.new()
  name = each("(deleted)", "/m/run.log.pdf")
  _ = logs.see([writes("/m/run.log", 50)])
  _ = logs.see([])
  for size in [49, 60] {
    expect logs.see([writes(name, size)], is_write_only: true) == [writes(name, size)]
  }
}
