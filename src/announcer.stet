// Decides when a verdict is worth printing, so that a night's watch doesn't fill the screen.
import ./watcher { Verdict, Watcher }

type Said = nothing | unreadable | looping(repeats: Size)

pub type Announcer {
  said: Said = :nothing,
  said_at: Duration = 0s,
  stalled_at: Duration? = none,  // A stall can outlast the loops and still spells that come in it.
  found_at: Duration = 0s,       // when a verdict last had a loop, and how long its trips took
  trip_time: Duration = 0s,
}

pub fn Announcer.new() -> Announcer { Announcer {} }

// A loop is announced when it's found, each time that its count has doubled, and when it's over.
// Unless something new has ended it, "changing" waits until it has been lost for three of its
// trips. A still spell is announced once, when it has outlasted the patience. A stall is announced
// when it begins and when it's over.
//
// A long history is searched seldom, so a spell or a loop may have ended, and another begun, since
// the last verdict.
pub fn Announcer.is_due(self, verdict: Verdict, watcher: Watcher) -> Bool {
  match verdict {
    :looping(found) => {
      :looping(repeats) = @said else return true
      is_same_loop = found.began <= @said_at
      not is_same_loop or found.repeats >= 2 * repeats
    }
    :unreadable => {
      is_same_spell = @said is :unreadable and (watcher.changed_at else 0s) <= @said_at
      watcher.still_for() >= watcher.rules.patience and not is_same_spell
    }
    :stalled => @said is :looping(_) or not @is_same_stall(watcher)
    :changing => if @said is :looping(_) { @is_loop_over(watcher) } else { @stalled_at is not none }
  }
}

fn Announcer.is_same_stall(self, watcher: Watcher) -> Bool {
  @stalled_at is some(stalled_at) and watcher.find_last_news_time() <= stalled_at
}

// An odd glimpse can take a few trips off a loop's count for a while, though it goes on.
fn Announcer.is_loop_over(self, watcher: Watcher) -> Bool {
  watcher.sampled_at - @found_at >= @trip_time * 3 or watcher.find_last_news_time() > @found_at
}

// Records each verdict that stands, whether it's printed or not.
pub fn Announcer.note(edit self, verdict: Verdict, now: Duration, is_printed: Bool) {
  match verdict {
    :looping(found) => {
      @found_at = now
      @trip_time = found.trip_time
      if is_printed { @said = :looping(found.repeats) }
    }
    :unreadable => if is_printed { @said = :unreadable }
    :stalled => {
      @said = :nothing
      @stalled_at = now
    }
    :changing => if is_printed or @said is :unreadable {
      @said = :nothing
      @stalled_at = none
    }
  }

  if is_printed { @said_at = now }
}
