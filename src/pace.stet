// Keeps the watch's clock, and spreads out its work so that it takes little of the machine's time.
import tasks
import ./walk { Reach }

// A search takes longer as the history grows, so it's held to about one part in this many of the
// time.
const search_share = 20

// Times are counted from `began`.
pub type Pace { interval: Duration, began: MonotonicTime, next_search: Duration = 0s }

pub fn Pace.new(interval: Duration) -> Pace { Pace { interval, began: Clock.monotonic() } }

pub fn Pace.now(self) -> Duration { Clock.monotonic() - @began }

// A name takes about 2us, so this spends a twentieth of the time on a large folder. A small one is
// always gone through in one sample.
pub fn Pace.usual_reach(self) -> Reach { :names(max(@interval.micros() / 50, 1000)) }

pub fn Pace.is_search_due(self, time: Duration) -> Bool { time >= @next_search }

pub fn Pace.hurry_search(edit self) { @next_search = 0s }

// Notes a search that has just finished.
pub fn Pace.note_search(edit self, began: Duration) {
  @next_search = began + (@now() - began) * search_share
}

// Sleeps until the next sample, which is taken by the deadline at the latest.
pub fn Pace.sleep(self, deadline: Duration) {
  _ = tasks.sleep(min(jittered(@interval), deadline - @now()))
}

// At a fixed interval, a loop with the same period would always be caught at the same step.
fn jittered(interval: Duration) -> Duration { interval * (75 + Random.below(51)) / 100 }
