import random
import ./examples { finding, reads }
import ./watcher { Rules, Watcher }

// Watches a job that turns after each `step` samples, and makes a temporary file before one sample
// in `odds`. Returns true if a loop is reported within fifteen turns there and back.
fn is_found(step: Int, odds: Int, seed: Int) -> Bool {
  var watcher = Watcher.new(Rules { repeats: 10, patience: 30s })
  var pile = Pile.new(), rng = random.new(seed)
  for tick in 0..30 * step {
    var sample = Sample { files: [reads("/m/score.ly", tick / step % 2)] }
    if tick == 0 or rng.below(odds) == 0 { sample.found.push(finding("/m/tmp{tick}.ps", 900)) }
    pile.show(edit sample, Naming {})
    watcher.observe(sample, 50ms * tick)
    if watcher.changed_at == 50ms * tick and watcher.verdict() is :looping(_) { return true }
  }

  false
}

test "a loop is found, however many temporary files are made in each of its steps" {
  expect is_found(step: each(5, 12, 20, 30, 45, 70, 200), odds: each(1, 2, 3, 5), seed: each(0..3))
}

test "temporary files become steps after ten with no other change, or far more than before" {
  var pile = Pile.new()
  for offset, (total, unshown) in [(12, 10), (40, 36)] {
    for count in 1..=total {
      var sample = Sample { files: [reads("/m/a", offset)], found: [finding("/m/tmp{count}", 9)] }
      pile.show(edit sample, Naming {})
      expect sample.files.size == if count <= unshown { 1 } else { 2 }
    }
  }
}
