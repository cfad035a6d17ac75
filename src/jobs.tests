// Watches made-up jobs as --every 50ms would, so that brief steps are often missed.
import random
import ./examples { closed, reads, writes }
import ./names { Naming }
import ./search { Repeats }
import ./state { File, Finding, Sample }
import ./watcher { Loop, Rules, Watcher }

// What a job shows for a while. The first sample of it finds the files that it `saves` in a folder.
pub data Rest {
  files: List<File>,
  helpers: List<Text> = [],
  saves: List<File> = [],
  length: Duration = 250ms,
}

pub fn turn() -> List<Rest> {
  [Rest { files: [reads("/m/score.ly", 4096)] }, Rest { files: [reads("/m/score.ly", 8192)] }]
}

pub fn turns(count: Size) -> List<Rest> { List.filled(count, turn()).join([]) }

// Rests at offsets in no order, none of which is above 7,800.
pub fn wander(rests: Size, edit rng: random.Rng) -> List<Rest> {
  List.filled_by(rests, _ => Rest { files: [reads("/m/score.ly", 200 * rng.below(40))] })
}

// Has an output open at this size, between two turns.
pub fn writing(name: Str, size: Int) -> List<Rest> {
  [Rest { files: [reads("/m/score.ly", 8192), writes(name, size)] }]
}

// Saves a file in an output folder, in no time.
pub fn saving(name: Str, size: Int) -> List<Rest> {
  [Rest { files: [], saves: [closed(name, size)], length: 0s }]
}

pub type Novelty = higher_offset | lower_offset | file | helper

pub fn something_new(novelty: Novelty, round: Int) -> Rest {
  match novelty {
    :higher_offset => Rest { files: [reads("/m/parts.db", 600_000 + 10 * round)] }
    :lower_offset => Rest { files: [reads("/m/parts.db", 400_000 - 10 * round)] }
    :file => Rest { files: [reads("/m/part{round}.ly", 0)] }
    :helper => Rest { files: [], helpers: ["gs page{round}.ps"] }
  }
}

// Each has a larger neighbor that's masked alike, by the guess or by --temp.
pub table Disguise | file: Str {
  capitals         | "/m/tmp/#.pdf"
  folder           | "/tmp/job-#/out.pdf"
  unfinished       | "/m/score.#.part"
  by_pattern       | "/m/draft-#.pdf"
}

pub type LoopSize = Int where 3 <= it <= 12
pub type FewRepeats = Int where 2 <= it <= 10

pub type Watch {
  pub watcher: Watcher,
  pub readonly job_time: Duration = 0s,
  next_sample: Duration = 0s,
  unfound: List<File> = [],
  rng: random.Rng,
}

pub fn Watch.new(
  repeats: Repeats,
  seed: Int,
  naming: Naming = Naming {},
  stall: Duration? = none,
) -> Watch {
  Watch {
    watcher: Watcher.new(Rules { naming, repeats, patience: 30s, stall }),
    rng: random.new(seed),
  }
}

// Returns the first loop that's reported while the job does these things.
pub fn Watch.run(edit self, rests: [Rest]) -> Loop? {
  var first: Loop? = none
  for rest in rests {
    @job_time += rest.length
    @unfound.extend(rest.saves)
    while @next_sample < @job_time {
      found = replace(edit @unfound, []).map(file => Finding { file })
      @watcher.observe(Sample { files: rest.files, helpers: rest.helpers, found }, @next_sample)
      if first is none and @watcher.changed_at == @next_sample {
        if @watcher.verdict() is :looping(reported) { first = reported }
      }

      @next_sample += 500us * (75 + @rng.below(51))
    }
  }

  first
}
