// Keeps the record of when something new happened, and from that, when the --stall time is up.
import ./lives { Life }
import ./novelty { News }
import ./state { File, Finding }

pub type NewsRecord {
  pub readonly last_shown: (News, Duration)? = none,  // the last that a sample showed by itself
  pub readonly times: List<Duration> = [],  // when those in the present history came, in order
  // These are only set under --stall, and have no part in finding loops.
  last_kept: (News, Duration)? = none,  // This may be growth that only shows under a real name.
  pub readonly stall_held_until: Duration = 0s,
}

pub fn NewsRecord.new() -> NewsRecord { NewsRecord {} }

pub fn NewsRecord.note(edit self, news: News, now: Duration) {
  @last_shown = (news, now)
  @times.push(now)
}

// New empty files count against a loop by the trips that they came in, and several may be found at
// once. So they're dated from when they could have been found.
pub fn NewsRecord.note_empty_files(edit self, made: [Finding], now: Duration) {
  latest = made.first() else return
  @last_shown = (:made(latest.file), now)
  @times.extend(made.map(found => now - found.delay))
  @times.sort()
  @times.dedup()
}

// Call this when the history starts afresh. The stall time doesn't.
pub fn NewsRecord.forget_times(edit self) { @times.clear() }

// Has the stall time run from this, even if no sample showed it to be new.
pub fn NewsRecord.keep(edit self, news: (News, Duration)?) { @last_kept = news }

pub fn NewsRecord.last(self) -> (News, Duration)? { later(@last_shown, @last_kept) }

fn NewsRecord.last_time(self) -> Duration { max(@last_shown?.1 else 0s, @last_kept?.1 else 0s) }

// Returns the earliest time at which the process can have stalled, if the stall time is `limit`.
pub fn NewsRecord.stall_deadline(self, limit: Duration) -> Duration {
  max(@last_time() + limit, @stall_held_until)
}

// An output may grow unnoticed behind a larger one that's masked alike, and without a loop there
// are no trips to tell it from a scratch file by. So its age decides. Until that reaches the stall
// time, it only puts the verdict off by as much, which can't add up over many scratch files. Nor
// does it put off a stall that was due by the `previous_sample`.
pub fn NewsRecord.note_own_growth(
  edit self,
  name: Str,
  life: Life,
  limit: Duration,
  previous_sample: Duration,
) {
  age = life.grew_at - life.first_seen
  if age >= limit {
    @keep(own_growth(name, life))
  } else if previous_sample < @stall_deadline(limit) {
    @stall_held_until = max(@stall_held_until, min(@last_time() + age, life.grew_at) + limit)
  }
}

// Returns an output's last growth under its real name, as news.
pub fn own_growth(name: Str, life: Life) -> (News, Duration) {
  (:grew(File { name, access: :closed, size: life.greatest }), life.grew_at)
}

// A tie goes to the first.
pub fn later(first: (News, Duration)?, second: (News, Duration)?) -> (News, Duration)? {
  (_, time) = second else return first
  if first is some((_, first_time)) and first_time >= time { first } else { second }
}
