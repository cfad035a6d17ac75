// Plays the job in the tests of the whole program. It's process 70 on their simulated machine, and
// has /m/score.ly open as descriptor 3.
import file_details
import io
import random
import system { any_path }
import server/scenarios { main_host, read_file, wait, write_file }
import ./fake_proc

// These take no time.

pub fn set_size(path: Str, size: Size) { write_file(path, "x".repeat(size)) }

pub fn make_folder(path: Str) {
  main_host().run_function(() => io.make_folders(any_path(path)))
}

pub fn make_link(target: Str, path: Path) {
  main_host().run_function(() => file_details.make_symlink(any_path(target), path))
}

pub fn remove(path: Str) {
  main_host().run_function(() => io.remove_tree(any_path(path)))
}

// At --every 50ms, it takes four samples to go through them.
pub fn make_old_files() {
  main_host().edit_disk(disk => {
    for page in 0..3500 { disk.files["/m/out/{page}.pdf"] = [0] }
  })
}

pub fn open_input(descriptor: Int, path: Path) {
  main_host().run_function(() => fake_proc.open(70, descriptor, path, 0))
}

pub fn open_output(descriptor: Int, path: Str, offset: Int = 0) {
  main_host()
    .run_function(() => fake_proc.open(70, descriptor, any_path(path), offset, is_output: true))
}

pub fn close(descriptor: Int) {
  main_host().run_function(() => fake_proc.close(70, descriptor))
}

pub fn seek(offset: Int) {
  write_file("/proc/70/fdinfo/3", "pos:\t{offset}\nflags:\t0100000\n")
}

pub fn end_job() { main_host().run_function(() => fake_proc.end(70)) }

// These let time pass.

// Rests at two offsets, for half a second in all.
pub fn turn() {
  for offset in [4096, 8192] {
    seek(offset)
    wait(250ms)
  }
}

// Each trip takes two seconds, and adds to the log.
pub fn run_trips(count: Int) {
  for _ in 0..count {
    for offset in [0, 4] {
      seek(offset)
      write_file("/m/run.log", ((read_file("/m/run.log") else "").bytes) + "moved the break\n")
      wait(1s)
    }
  }
}

// Writes the file, and holds it open for a while.
pub fn hold(path: Str, size: Size, time: Duration = 250ms) {
  set_size(path, size)
  open_output(4, path, offset: size)
  wait(time)
  close(4)
}

// Rests at offsets in no order, and calls `at_rest` with the number of each rest.
pub fn wander_and(time: Duration, at_rest: fn(Int)) {
  var rng = random.new(time.ms())
  for rest in 1..=time.ms() / 250 {
    seek(200 * rng.below(40))
    at_rest(rest)
    wait(250ms)
  }
}

pub fn wander(time: Duration) {
  wander_and(time, _ => {})
}
