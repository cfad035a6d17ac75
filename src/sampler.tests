import io
import random
import system { FakeDisk }
import ./examples { reads, writes }
import ./fake_disk { put, remove }
import ./fake_proc
import ./state { File }
import ./watcher { Rules, Watcher }

with Fs, Disk, FileInfo, FileControl = FakeDisk.new()

// A watch under --repeats 3 of process 70 on the fake disk.
data SamplerFixture { sampler: Sampler, watcher: Watcher, open: List<File> = [] }

fn SamplerFixture.new(is_folder_named: Bool) -> SamplerFixture {
  io.make_folders("/m/out")
  put("/m/score.ly", 1)
  fake_proc.start(70, "engrave")
  outputs: List<Path> = if is_folder_named { ["/m/out"] } else { [] }
  SamplerFixture {
    sampler: Sampler.new(Family.new(70, watcher: 99), outputs, Naming {}),
    watcher: Watcher.new(Rules { repeats: 3, patience: 30s }),
  }
}

// Takes a sample while the process has just these files open.
fn SamplerFixture.see(edit self, open: [File]) {
  for descriptor in open.size..@open.size { fake_proc.close(70, descriptor) }
  for descriptor, file in open {
    if @open.get(descriptor) == file { continue }
    if file.is_output() { put(file.name, file.size) }
    fake_proc.open(70, descriptor, system.any_path(file.name), file.offset, file.is_output())
  }

  @open = open
  look = Look { reach: :names(20), moment: Clock.now(), time: @watcher.sampled_at + 25ms }
  @watcher.observe(@sampler.take_sample(look) else panic("it's running"), look.time)
}

fn SamplerFixture.is_looping(self) -> Bool { @watcher.verdict() is :looping(_) }
fn page(number: Int) -> Text { "/m/out/page-{number}.pdf" }

// What the job does with each page. A buffered one is empty until it's closed.
type Habit = plain | buffered | moved_away

// Goes once through the pages, and moves through the score as it does. Some pages are missed, and
// some are caught as they're opened, or just before. `first_size` is that of page 0.
fn SamplerFixture.see_trip(
  edit self,
  pages: Int,
  habit: Habit,
  first_size: Size,
  edit rng: random.Rng,
) {
  is_first = @watcher.state is none
  for number in 0..pages {
    (name, size) = (page(number), if number == 0 { first_size } else { 900 })
    score = reads("/m/score.ly", number)
    if rng.below(50) == 0 {
      if rng.below(2) == 0 { put(name, 0) }
      @see([score])
    }

    // The first trip shows all that's new.
    if is_first or rng.below(100) == 0 { @see([score, writes(name, 0)]) }
    if is_first or rng.below(100) >= 3 {
      for _ in 0..2 {
        @see([score, writes(name, if habit is :buffered { 0 } else { size })])
      }
    }

    if habit is :moved_away { remove(name) } else { put(name, size) }
  }
}

type Ending = resizes | remakes | leaves_scratch_files

test "a loop over 300 pages is found, though each trip is caught between two of them" {
  set_time_limit(120s)
  var fixture = SamplerFixture.new(is_folder_named: each(false, true))
  for trip in 1..=5 {
    for number in 0..300 {
      if number == 50 * trip {
        put(page(number), 0)
        fixture.see([])
      }

      fixture.see([writes(page(number), 900)])
    }
  }

  expect fixture.is_looping()
}

test "a loop over any number of pages is found by its fifth trip with nothing new" {
  set_time_limit(120s)
  (pages, habit) = (each(60, 256, 257, 265, 400), each(Habit.all))
  var fixture = SamplerFixture.new(is_folder_named: each(false, true)), rng = random.new(pages)
  for trip in 1..=6 {
    fixture.see_trip(pages, habit, 900, edit rng)
    if fixture.is_looping() {
      expect trip >= 3
      return
    }
  }

  panic("no loop was found")
}

test "a job that goes round 300 pages isn't a loop while one of them grows" {
  set_time_limit(120s)
  habit = each(Habit.plain, Habit.buffered)
  var fixture = SamplerFixture.new(is_folder_named: each(false, true)), rng = random.new(1)
  for trip in 1..=6 {
    fixture.see_trip(300, habit, 900 + trip, edit rng)
    expect not fixture.is_looping()
  }
}

test "a job that goes round 300 pages isn't a loop while an output that lost its place grows" {
  set_time_limit(120s)
  name = each("/m/score.pdf", "/m/tmp/job42/score.pdf")
  var fixture = SamplerFixture.new(is_folder_named: false), rng = random.new(1)
  fixture.see_trip(300, :plain, 900, edit rng)
  fixture.see([writes(name, 1)])
  for size in 2..=7 {
    fixture.see_trip(300, :plain, 900, edit rng)
    expect not fixture.is_looping()
    put(name, size)
  }
}

test "a short loop is found after any number of pages" {
  (pages, ending) = (each(10, 255, 300), each(Ending.all))
  var fixture = SamplerFixture.new(is_folder_named: false)
  for number in 1..=pages { fixture.see([writes(page(number), 900)]) }
  for trip in 1..=6 {
    match ending {
      :resizes => put(page(pages), 800)
      :remakes => remove(page(pages))
      :leaves_scratch_files => fixture.see([writes("/m/tmp{trip}", 1)])
    }

    fixture.see([])
    put(page(pages), 900)
    fixture.see([])
  }

  expect fixture.is_looping()
}
