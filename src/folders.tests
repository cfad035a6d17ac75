import file_details
import io
import random
import system { FakeDisk }
import tasks
import ./examples { closed, departed, finding, writes }
import ./fake_disk { put }
import ./names { Patterns }
import ./walk { Reach }
import ./watcher { Rules, Watcher }

with Fs, Disk, FileInfo, FileControl = FakeDisk.new()

data FoldersFixture { folders: Folders, tops: List<Text>, own: OwnWriting, watcher: Watcher }

// Begins a watch that has taken no sample yet.
fn FoldersFixture.unsampled(tops: [Text], naming: Naming) -> FoldersFixture {
  for top in tops { io.make_folders(system.any_path(top)) }
  var own = OwnWriting.new(none)
  folders = Folders.new(tops, naming, edit own)
  FoldersFixture {
    folders,
    tops,
    own,
    watcher: Watcher.new(Rules { naming, repeats: 10, patience: 30s }),
  }
}

// Begins a watch, and takes its first sample.
fn FoldersFixture.new(tops: [Text] = ["/out"], temporary: [Text] = []) -> FoldersFixture {
  naming = Naming { logs: Patterns.new(["*.log"]), temporary: Patterns.new(temporary) }
  var fixture = FoldersFixture.unsampled(tops, naming)
  _ = fixture.look()
  fixture
}

fn FoldersFixture.sample(edit self, open: [File] = [], reach: Reach = :names(100)) -> Sample {
  var sample = Sample { files: open }
  @folders.add_to(
    edit sample,
    @tops,
    Look { reach, moment: Clock.now(), time: Clock.now() - Moment.epoch() },
    @watcher.rules.naming,
    edit @own,
  )
  sample
}

// These are in order of how much they count for.
type Seen = nothing_new | empty_file | growth

// Gives the watcher a sample, and returns what it finds new in it.
fn FoldersFixture.look(edit self) -> Seen {
  now = @watcher.sampled_at + 1s
  sample = @sample()
  @watcher.observe(sample, now)
  match @watcher.find_last_news() {
    some((:grew(_), time)) if time == now => :growth
    some((:made(_), time)) if time == now => :empty_file
    else => :nothing_new
  }
}

type Touch = resized | rewritten | removed | opened

table Top         | path: Str {
  violin          | "/m/tmp/Violin"
  viola           | "/m/tmp/Viola"
  by_pattern      | "/m/lily-1"
  by_same_pattern | "/m/lily-2"
  plain           | "/m/out"
  above_all       | "/m"
}

table Leaf     | path: Str {
  page         | "page-1.pdf"
  next_page    | "page-2.pdf"
  scratch      | "tmp1.ps"
  next_scratch | "tmp2.ps"
  draft        | "draft-1"
  next_draft   | "draft-2"
}

fn FoldersFixture.of_tops(tops: [Top]) -> FoldersFixture {
  FoldersFixture.new(Set.of(tops.map(top => "{top.path}")).into_list(), temporary: [
    "lily-*", "draft-*",
  ])
}

test "the first sample has what was there at the start, at any depth, and the next has nothing" {
  put("/out/a/b/c.pdf", 5)
  put("/outer/c.pdf", 5)
  var fixture = FoldersFixture.unsampled(["/out"], Naming {})
  expect fixture.sample() == Sample { found: [finding("/out/a/b/c.pdf", 5)] }
  expect fixture.sample() == Sample {}
}

test "a file is found when it appears or changes size, once however many folders it's in" {
  var fixture = FoldersFixture.new(each<List<Text>>(["/out"], ["/out", "/out/a"], ["/"]))
  put("/out/a/1.pdf", 9)
  expect fixture.sample() == Sample { found: [finding("/out/a/1.pdf", 9)] }
  put("/out/a/1.pdf", 8)
  smaller = Sample { files: [closed("/out/a/1.pdf", 8)], departures: [departed("/out/a/1.pdf", 9)] }
  expect fixture.sample() == Sample { ..smaller, found: [finding("/out/a/1.pdf", 8)] }
  expect fixture.sample() == smaller
  io.remove("/out/a/1.pdf")
  expect fixture.sample() == Sample { departures: smaller.departures }
}

test "a file that's open is taken at the size that the sample has" {
  put("/out/1.pdf", 9)
  var fixture = FoldersFixture.new()
  put("/out/1.pdf", 7)
  open = [writes("/out/1.pdf", 6)]
  expect fixture.sample(open) == Sample { files: open, found: [finding("/out/1.pdf", 6)] }
}

test "links aren't followed, even one that takes a folder's place" {
  put("/out/a/1.pdf", 9)
  put("/elsewhere/1.pdf", 50)
  var fixture = FoldersFixture.new()
  io.remove_tree("/out/a")
  file_details.make_symlink("/elsewhere", "/out/a")
  file_details.make_symlink("/elsewhere/1.pdf", "/out/2.pdf")
  file_details.make_symlink("/out", "/out/self")
  for _ in 0..2 {
    expect fixture.sample() == Sample { departures: [departed("/out/a/1.pdf", 9)] }
  }
}

test "a folder that's removed takes its files with it, and their usual sizes are kept" {
  put("/out/1.pdf", 9)
  var fixture = FoldersFixture.new()
  io.remove_tree("/out")
  fixture.tops = []
  for _ in 0..2 {
    expect fixture.sample() == Sample { departures: [departed("/out/1.pdf", 9)] }
  }

  put("/out/1.pdf", 9)
  fixture.tops = ["/out"]
  expect fixture.sample() == Sample { found: [finding("/out/1.pdf", 9)] }
}

test "files that can't be seen for a while haven't changed, and the rest are still followed" {
  put("/out/a/1.pdf", 9)
  var fixture = FoldersFixture.new()
  file_details.chmod("/out/a", each(0, 0o400, 0o100))
  put("/out/2.pdf", 5)
  expect fixture.sample() == Sample { found: [finding("/out/2.pdf", 5)] }
  expect fixture.sample() == Sample {}
  file_details.chmod("/out/a", 0o700)
  expect fixture.sample() == Sample {}
}

test "a tally counts the regular files that are there now, apart from logs" {
  for name in ["kept", "remade", "removed", "old.log"] { put("/out/{name}", 1) }
  var fixture = FoldersFixture.new(["/out", "/out/a"])
  for name in ["remade", "removed"] { io.remove("/out/{name}") }
  put("/out/brief", 1)
  _ = fixture.sample()

  io.remove("/out/brief")
  for name in ["remade", "new.log", "tmp1", "a/empty"] { put("/out/{name}", 0) }
  file_details.make_symlink("/out/kept", "/out/link")
  _ = fixture.sample()
  expect fixture.folders.tallies() == [
    Tally { folder: "/out", files: 4, new_files: 2, has_gaps: false },
    Tally { folder: "/out/a", files: 1, new_files: 1, has_gaps: false },
  ]

  file_details.chmod("/out/a", 0)
  _ = fixture.sample()
  expect fixture.folders.tallies() == [
    Tally { folder: "/out", files: 3, new_files: 1, has_gaps: true },
    Tally { folder: "/out/a", files: 0, new_files: 0, has_gaps: true },
  ]
}

test "a large folder is gone through over several samples, unless one has to be complete" {
  for page in 0..450 { put("/out/{page % 3}/{page}", 1) }
  var fixture = FoldersFixture.new()
  for _ in 0..each(0..5) {
    expect fixture.sample() == Sample {} and not fixture.folders.is_complete()
  }

  for page in [0, 1, 2] { put("/out/{page}/{page}", 2) }
  io.remove("/out/0/3")

  samples = if each(false, true) {
    List.filled_by(1, _ => fixture.sample(reach: :everything))
  } else {
    List.filled_by(10, _ => fixture.sample())
  }

  expect fixture.folders.is_complete() == (samples.size == 1)
  expect samples
      .flat_map(sample => sample.found)
      .map(found => found.file)
      .sorted_by(file => file.name[..])
    == List.filled_by(3, page => closed("/out/{page}/{page}", 2))
  expect samples.last() is some(last)
    and last.files == []
    and last.departures == [departed("/out/0/3", 1)]
}

test "256 files are measured in every sample, however much else is in their folder" {
  for page in 0..256 { put("/out/{page}/page", 1) }
  for run in 0..300 { put("/out/{run}.log", 1) }
  var fixture = FoldersFixture.new()
  for page in 0..256 { put("/out/{page}/page", 2) }
  expect fixture.sample().found.size == 256
}

test "in a large folder, a file that has been touched is then measured in every sample" {
  put("/out/page", 9)
  _ = tasks.sleep(1s)
  for page in 0..450 { put("/out/{page}", 1) }
  var fixture = FoldersFixture.new()
  match each(Touch.all) {
    :resized => put("/out/page", 8)
    :rewritten => put("/out/page", 9)
    :removed => io.remove("/out/page")
    :opened => _ = fixture.sample([writes("/out/page", 9)])
  }

  for _ in 0..10 { _ = fixture.sample() }
  for size in 1..6 {
    put("/out/page", size)
    expect fixture.sample().found == [finding("/out/page", size)]
    io.remove("/out/page")
    expect fixture.sample() == Sample { departures: [departed("/out/page", 9)] }
  }
}

test "of the files that are found together, the one that was written last comes first" {
  var fixture = FoldersFixture.new()
  for name in ["/out/b", "/out/c", "/out/a"] {
    put(name, 1)
    _ = tasks.sleep(10ms)
  }

  expect fixture.sample().found.map(found => found.file.name) == ["/out/a", "/out/c", "/out/b"]
}

test "a file that's found late is dated from the first sample after it came" {
  for page in 0..450 { put("/out/{page}", 1) }
  var fixture = FoldersFixture.new()
  for _ in 0..each(0..5) { _ = fixture.sample() }
  _ = tasks.sleep(1s)
  put("/out/0.done", 0)
  var first: Moment? = none
  loop {
    _ = tasks.sleep(50ms)
    now = Clock.now()
    first = first else now
    if fixture.sample().found is [found] {
      expect found.delay > 0s and now - found.delay == first
      return
    }
  }
}

test "a small folder is gone through in each sample, beside a large one" {
  for page in 0..450 { put("/large/{page}", 1) }
  var fixture = FoldersFixture.new(["/large", "/out"])
  for size in 1..=5 {
    put("/out/{size}", size)
    expect fixture.sample().found == [finding("/out/{size}", size)]
  }
}

test "a log stays marked when it's rotated, whether it's open or closed" {
  (log, is_open) = each(("/out/run.log", false), ("/out/run.log", true), ("/logs/run.log", true))
  put(log, 5)
  put("/out/run.log.1", 1)
  var fixture = FoldersFixture.new()
  _ = fixture.sample(if is_open { [writes(log, 5)] } else { [] })
  io.rename(system.any_path(log), "/out/run.log.1")
  expect fixture.sample() == Sample { found: [finding(log, 5)] }
  io.rename("/out/run.log.1", "/out/run.log.2")
  expect fixture.sample() == Sample { found: [finding(log, 5)] }
  expect fixture.folders.tallies()[0].files == 0

  io.rename("/out/run.log.2", "/out/run.pdf")
  expect fixture.sample() == Sample { found: [finding("/out/run.pdf", 5)] }
}

fn role(name: Str, top: Str) -> Role {
  role_of(name, [top], Naming {
    logs: Patterns.new(["*.log"]),
    temporary: Patterns.new(["out/draft-*"]),
    kept: Patterns.new(["out/tmpk*"]),
  })
}

test role {
  "/out/1.pdf", "/out"             => :output
  "/out/1.pdf", "/"                => :output
  "/out/run.log", "/out"           => :log
  "/out/tmpx7.ps", "/out"          => :temporary
  "/out/tmpx7/1.pdf", "/out"       => :temporary
  "/out/draft-1.pdf", "/out"       => :temporary
  "/out/tmpk7.ps", "/out"          => :output
  "/tmp/job-7/1.pdf", "/tmp/job-7" => :output
  "/tmp/job-7/1.pdf", "/tmp"       => :temporary
}

test "naming a second output folder never hides what's new in the first" {
  (first, second) = (each(Top.all), each(Top.all))
  for top in Top.all { io.make_folders(system.any_path(top.path)) }
  for leaf in Leaf.all { put("{second.path}/{leaf.path}", 2) }
  var alone = FoldersFixture.of_tops([first])
  var both = FoldersFixture.of_tops(each([first, second], [second, first]))
  var rng = random.new(each(0..3))
  for _ in 0..12 {
    (top, leaf) = ([first, second][rng.below(2)], Leaf.all[rng.below(Leaf.all.size)])
    put("{top.path}/{leaf.path}", rng.below(4))
    expect Int(both.look()) >= Int(alone.look())
  }
}

test "a new page in an output folder is growth, whatever the job has written elsewhere" {
  (top, other) = (each(Top.all), each(Top.all))
  if top == other { return }
  var fixture = FoldersFixture.of_tops([top])
  fixture.watcher.observe(Sample { files: [writes("{other.path}/page-1.pdf", 2)] }, 2s)
  put("{top.path}/page-1.pdf", 1)
  expect fixture.look() == :growth
}
