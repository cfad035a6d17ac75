// Notices offsets that keep moving the same way from one sighting to the next. Those that are
// caught at random points of a loop go up and down, but real work creeps.

// `run` is how many times in a row the mark has gone up, or if it's negative, down.
data Course { last: Int, run: Int = 0 }

fn Course.creeps_to(edit self, mark: Int, moves: Int) -> Bool {
  if mark == @last { return false }
  @run = if @last < mark { max(@run, 0) + 1 } else { min(@run, 0) - 1 }
  @last = mark
  @run.abs() >= moves
}

// Each mark has a course of its own, since one file may creep while the others are caught at
// random.
pub type Trend { courses: List<Course> }

pub fn Trend.new(marks: [Int]) -> Trend { Trend { courses: marks.map(last => Course { last }) } }

// Notes the next marks, and returns true if any has now moved the same way that many times.
pub fn Trend.creeps_to(edit self, marks: [Int], moves: Int = 3) -> Bool {
  // A blur has no marks. It may be one of a creep's first moves, so it's taken to go with the
  // trend.
  if marks.is_empty() { return @courses.any(course => course.run.abs() >= moves) }
  if @courses.is_empty() { self = Trend.new(marks) }

  var has_crept = false
  for at, mark in marks {
    if @courses[at].creeps_to(mark, moves) { has_crept = true }
  }

  has_crept
}
