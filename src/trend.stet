// Notices offsets that keep moving the same way from one sighting to the next. Those that are
// caught at random points of a loop go up and down, but real work creeps.

// `run` is how many times in a row the marks have gone up, or if it's negative, down.
pub type Trend { last: List<Int>, run: Int = 0 }

pub fn Trend.new(marks: [Int]) -> Trend { Trend { last: marks } }

// Notes the next marks, and returns true if they've now moved the same way that many times.
pub fn Trend.creeps_to(edit self, marks: [Int], moves: Int = 3) -> Bool {
  if marks == @last { return false }
  @run = if @last < marks { max(@run, 0) + 1 } else { min(@run, 0) - 1 }
  @last = marks
  @run.abs() >= moves
}
