import io
import random
import system { FakeDisk }
import ./examples { reads, writes }
import ./names { Naming }
import ./state { File }

with Fs, Disk, FileInfo, FileControl = FakeDisk.new()

test "the time between samples varies by a quarter either way, and averages the interval" {
  gaps = List.filled_by(2000, _ => jittered(200ms).ms())
  expect gaps.min() == 150 and gaps.max() == 250
  expect 197 <= gaps.sum() / gaps.size <= 203
}

// A watch under --repeats 3 that's told what's open, and measures the rest on the disk.
data Rig { outputs: Outputs, folders: Folders, watcher: Watcher }

fn Rig.new(is_folder_named: Bool) -> Rig {
  io.make_folders("/m/out")
  var outputs = Outputs.new(if is_folder_named { ["/m/out"] } else { [] })
  var own = OwnWriting.new(none)
  folders = Folders.new(outputs.find_folders(), Naming {}, edit own)
  Rig { outputs, folders, watcher: Watcher.new(Rules { repeats: 3, patience: 30s }) }
}

fn Rig.see(edit self, open: [File]) {
  for file in open {
    if file.is_output() { put(file.name, file.size) }
  }

  look = Look { reach: :names(20), moment: Clock.now(), time: @watcher.sampled_at + 25ms }
  var sample = Sample { files: open }, own = OwnWriting.new(none)
  tops = @outputs.find_folders()
  sample.files.append(@outputs.closed(open, Naming {}, edit own))
  @folders.add_to(edit sample, tops, look, Naming {}, edit own)
  @watcher.observe(sample, look.time)
}

fn Rig.is_looping(self) -> Bool { @watcher.verdict() is :looping(_) }
fn put(name: Str, size: Size) { Fs.files[name] = List.filled(size, u8(0)) }
fn page(number: Int) -> Text { "/m/out/page-{number}.pdf" }

test "a loop over 300 pages is found, though each trip is caught between two of them" {
  set_time_limit(120s)
  var rig = Rig.new(is_folder_named: each(false, true))
  for trip in 1..=5 {
    for number in 0..300 {
      if number == 50 * trip {
        put(page(number), 0)
        rig.see([])
      }

      rig.see([writes(page(number), 900)])
    }
  }

  expect rig.is_looping()
}
