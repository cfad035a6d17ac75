import file_details
import io
import random
import system { FakeDisk }
import tasks
import ./examples { closed, departed, finding, writes }
import ./names { Patterns }
import ./walk { Reach }
import ./watcher { Rules, Watcher }

with Fs, Disk, FileInfo, FileControl = FakeDisk.new()

fn put(name: Str, size: Size) {
  io.make_folders(system.any_path(name.cut_last('/').0), durable: false)
  io.save(system.any_path(name), List.filled(size, u8(0)), durable: false)
}

data Scene { folders: Folders, tops: List<Text>, naming: Naming, own: OwnWriting }

// Begins a watch, and takes its first sample.
fn Scene.new(tops: [Text] = ["/out"]) -> Scene {
  for top in tops { io.make_folders(system.any_path(top)) }
  naming = Naming { logs: Patterns.new(["*.log"]) }
  var own = OwnWriting.new(none)
  var scene = Scene { folders: Folders.new(tops, naming, edit own), tops, naming, own }
  _ = scene.sample()
  scene
}

fn Scene.sample(edit self, open: [File] = [], reach: Reach = :names(100)) -> Sample {
  var sample = Sample { files: open }
  @folders.add_to(
    edit sample,
    @tops,
    Look { reach, moment: Clock.now(), time: Clock.now() - Moment.epoch() },
    @naming,
    edit @own,
  )
  sample
}

test "the first sample has what was there at the start, at any depth, and the next has nothing" {
  put("/out/a/b/c.pdf", 5)
  put("/outer/c.pdf", 5)
  var own = OwnWriting.new(none)
  folders = Folders.new(["/out"], Naming {}, edit own)
  var scene = Scene { folders, tops: ["/out"], naming: Naming {}, own }
  expect scene.sample() == Sample { found: [finding("/out/a/b/c.pdf", 5)] }
  expect scene.sample() == Sample {}
}

test "a file is found when it appears or changes size, once however many folders it's in" {
  var scene = Scene.new(each<List<Text>>(["/out"], ["/out", "/out/a"], ["/"]))
  put("/out/a/1.pdf", 9)
  expect scene.sample() == Sample { found: [finding("/out/a/1.pdf", 9)] }
  put("/out/a/1.pdf", 8)
  smaller = Sample { files: [closed("/out/a/1.pdf", 8)], departures: [departed("/out/a/1.pdf", 9)] }
  expect scene.sample() == Sample { ..smaller, found: [finding("/out/a/1.pdf", 8)] }
  expect scene.sample() == smaller
  io.remove("/out/a/1.pdf")
  expect scene.sample() == Sample { departures: smaller.departures }
}

test "a file that's open is taken at the size that the sample has" {
  put("/out/1.pdf", 9)
  var scene = Scene.new()
  put("/out/1.pdf", 7)
  open = [writes("/out/1.pdf", 6)]
  expect scene.sample(open) == Sample { files: open, found: [finding("/out/1.pdf", 6)] }
}

test "links aren't followed, even one that takes a folder's place" {
  put("/out/a/1.pdf", 9)
  put("/elsewhere/1.pdf", 50)
  var scene = Scene.new()
  io.remove_tree("/out/a")
  file_details.make_symlink("/elsewhere", "/out/a")
  file_details.make_symlink("/elsewhere/1.pdf", "/out/2.pdf")
  file_details.make_symlink("/out", "/out/self")
  for _ in 0..2 {
    expect scene.sample() == Sample { departures: [departed("/out/a/1.pdf", 9)] }
  }
}

test "a folder that's removed takes its files with it, and their usual sizes are kept" {
  put("/out/1.pdf", 9)
  var scene = Scene.new()
  io.remove_tree("/out")
  scene.tops = []
  for _ in 0..2 {
    expect scene.sample() == Sample { departures: [departed("/out/1.pdf", 9)] }
  }

  put("/out/1.pdf", 9)
  scene.tops = ["/out"]
  expect scene.sample() == Sample { found: [finding("/out/1.pdf", 9)] }
}

test "files that can't be seen for a while haven't changed, and the rest are still followed" {
  put("/out/a/1.pdf", 9)
  var scene = Scene.new()
  file_details.chmod("/out/a", each(0, 0o400, 0o100))
  put("/out/2.pdf", 5)
  expect scene.sample() == Sample { found: [finding("/out/2.pdf", 5)] }
  expect scene.sample() == Sample {}
  file_details.chmod("/out/a", 0o700)
  expect scene.sample() == Sample {}
}

test "a tally counts the regular files that are there now, apart from logs" {
  for name in ["kept", "remade", "removed", "old.log"] { put("/out/{name}", 1) }
  var scene = Scene.new(["/out", "/out/a"])
  for name in ["remade", "removed"] { io.remove("/out/{name}") }
  put("/out/brief", 1)
  _ = scene.sample()

  io.remove("/out/brief")
  for name in ["remade", "new.log", "tmp1", "a/empty"] { put("/out/{name}", 0) }
  file_details.make_symlink("/out/kept", "/out/link")
  _ = scene.sample()
  expect scene.folders.tallies() == [
    Tally { folder: "/out", files: 4, new_files: 2, has_gaps: false },
    Tally { folder: "/out/a", files: 1, new_files: 1, has_gaps: false },
  ]

  file_details.chmod("/out/a", 0)
  _ = scene.sample()
  expect scene.folders.tallies() == [
    Tally { folder: "/out", files: 3, new_files: 1, has_gaps: true },
    Tally { folder: "/out/a", files: 0, new_files: 0, has_gaps: true },
  ]
}

test "a large folder is gone through over several samples, unless one has to be complete" {
  for page in 0..450 { put("/out/{page % 3}/{page}", 1) }
  var scene = Scene.new()
  for _ in 0..each(0..5) {
    expect scene.sample() == Sample {} and not scene.folders.is_complete()
  }

  for page in [0, 1, 2] { put("/out/{page}/{page}", 2) }
  io.remove("/out/0/3")

  samples = if each(false, true) {
    List.filled_by(1, _ => scene.sample(reach: :everything))
  } else {
    List.filled_by(10, _ => scene.sample())
  }

  expect scene.folders.is_complete() == (samples.size == 1)
  expect samples
      .flat_map(sample => sample.found)
      .map(found => found.file)
      .sorted_by(file => file.name[..])
    == List.filled_by(3, page => closed("/out/{page}/{page}", 2))
  expect samples.last() is some(last)
    and last.files == []
    and last.departures == [departed("/out/0/3", 1)]
}

test "256 files are measured in every sample, however much else is in their folder" {
  for page in 0..256 { put("/out/{page}/page", 1) }
  for run in 0..300 { put("/out/{run}.log", 1) }
  var scene = Scene.new()
  for page in 0..256 { put("/out/{page}/page", 2) }
  expect scene.sample().found.size == 256
}

type Touch = resized | rewritten | removed | opened

test "in a large folder, a file that has been touched is then measured in every sample" {
  put("/out/page", 9)
  _ = tasks.sleep(1s)
  for page in 0..450 { put("/out/{page}", 1) }
  var scene = Scene.new()
  match each(Touch.all) {
    :resized => put("/out/page", 8)
    :rewritten => put("/out/page", 9)
    :removed => io.remove("/out/page")
    :opened => _ = scene.sample([writes("/out/page", 9)])
  }

  for _ in 0..10 { _ = scene.sample() }
  for size in 1..6 {
    put("/out/page", size)
    expect scene.sample().found == [finding("/out/page", size)]
    io.remove("/out/page")
    expect scene.sample() == Sample { departures: [departed("/out/page", 9)] }
  }
}

test "of the files that are found together, the one that was written last comes first" {
  var scene = Scene.new()
  for name in ["/out/b", "/out/c", "/out/a"] {
    put(name, 1)
    _ = tasks.sleep(10ms)
  }

  expect scene.sample().found.map(found => found.file.name) == ["/out/a", "/out/c", "/out/b"]
}

test "a file that's found late is dated from the first sample after it came" {
  for page in 0..450 { put("/out/{page}", 1) }
  var scene = Scene.new()
  for _ in 0..each(0..5) { _ = scene.sample() }
  _ = tasks.sleep(1s)
  put("/out/0.done", 0)
  var first: Moment? = none
  loop {
    _ = tasks.sleep(50ms)
    now = Clock.now()
    first = first else now
    if scene.sample().found is [found] {
      expect found.delay > 0s and now - found.delay == first
      return
    }
  }
}

test "a small folder is gone through in each sample, beside a large one" {
  for page in 0..450 { put("/large/{page}", 1) }
  var scene = Scene.new(["/large", "/out"])
  for size in 1..=5 {
    put("/out/{size}", size)
    expect scene.sample().found == [finding("/out/{size}", size)]
  }
}

test "a log stays marked when it's rotated, whether it's open or closed" {
  (log, is_open) = each(("/out/run.log", false), ("/out/run.log", true), ("/logs/run.log", true))
  put(log, 5)
  put("/out/run.log.1", 1)
  var scene = Scene.new()
  _ = scene.sample(if is_open { [writes(log, 5)] } else { [] })
  io.rename(system.any_path(log), "/out/run.log.1")
  expect scene.sample() == Sample { found: [finding(log, 5)] }
  io.rename("/out/run.log.1", "/out/run.log.2")
  expect scene.sample() == Sample { found: [finding(log, 5)] }
  expect scene.folders.tallies()[0].files == 0

  io.rename("/out/run.log.2", "/out/run.pdf")
  expect scene.sample() == Sample { found: [finding("/out/run.pdf", 5)] }
}

fn role(name: Str, top: Str) -> Role {
  role_of(name, [top], Naming {
    logs: Patterns.new(["*.log"]),
    temporary: Patterns.new(["out/draft-*"]),
    kept: Patterns.new(["out/tmpk*"]),
  })
}

test role {
  "/out/1.pdf", "/out"             => :output
  "/out/1.pdf", "/"                => :output
  "/out/run.log", "/out"           => :log
  "/out/tmpx7.ps", "/out"          => :temporary
  "/out/tmpx7/1.pdf", "/out"       => :temporary
  "/out/draft-1.pdf", "/out"       => :temporary
  "/out/tmpk7.ps", "/out"          => :output
  "/tmp/job-7/1.pdf", "/tmp/job-7" => :output
  "/tmp/job-7/1.pdf", "/tmp"       => :temporary
}

table Top         | path: Str {
  violin          | "/m/tmp/Violin"
  viola           | "/m/tmp/Viola"
  by_pattern      | "/m/lily-1"
  by_same_pattern | "/m/lily-2"
  plain           | "/m/out"
  above_all       | "/m"
}

table Leaf     | path: Str {
  page         | "page-1.pdf"
  next_page    | "page-2.pdf"
  scratch      | "tmp1.ps"
  next_scratch | "tmp2.ps"
  draft        | "draft-1"
  next_draft   | "draft-2"
}

data Watch { scene: Scene, watcher: Watcher }

fn Watch.new(tops: [Top]) -> Watch {
  naming = Naming { temporary: Patterns.new(["lily-*", "draft-*"]) }
  paths = Set.of(tops.map(top => "{top.path}")).into_list()
  var own = OwnWriting.new(none)
  var watch = Watch {
    scene: Scene { folders: Folders.new(paths, naming, edit own), tops: paths, naming, own },
    watcher: Watcher.new(Rules { naming, repeats: 10, patience: 30s }),
  }

  _ = watch.look()
  watch
}

// These are in order of how much they count for.
type Seen = nothing_new | empty_file | growth

fn Watch.look(edit self) -> Seen {
  now = @watcher.sampled_at + 1s
  @watcher.observe(@scene.sample(), now)
  match @watcher.find_last_news() {
    some((:grew(_), time)) if time == now => :growth
    some((:made(_), time)) if time == now => :empty_file
    else => :nothing_new
  }
}

test "naming a second output folder never hides what's new in the first" {
  (first, second) = (each(Top.all), each(Top.all))
  for top in Top.all { io.make_folders(system.any_path(top.path)) }
  for leaf in Leaf.all { put("{second.path}/{leaf.path}", 2) }
  var alone = Watch.new([first]), both = Watch.new(each([first, second], [second, first]))
  var rng = random.new(each(0..3))
  for _ in 0..12 {
    (top, leaf) = ([first, second][rng.below(2)], Leaf.all[rng.below(Leaf.all.size)])
    put("{top.path}/{leaf.path}", rng.below(4))
    expect Int(both.look()) >= Int(alone.look())
  }
}

test "a new page in an output folder is growth, whatever the job has written elsewhere" {
  (top, other) = (each(Top.all), each(Top.all))
  if top == other { return }
  io.make_folders(system.any_path(top.path))
  var watch = Watch.new([top])
  watch.watcher.observe(Sample { files: [writes("{other.path}/page-1.pdf", 2)] }, 2s)
  put("{top.path}/page-1.pdf", 1)
  expect watch.look() == :growth
}
