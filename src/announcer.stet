// Decides when a verdict is worth printing, so that a night's watch doesn't fill the screen.
import ./watcher { Verdict, Watcher }

type Said = nothing | unreadable | looping(repeats: Size)

pub type Announcer {
  said: Said = :nothing,
  said_at: Duration = 0s,
  stalled_at: Duration? = none,  // A stall can outlast the loops and still spells that come in it.
  found_at: Duration = 0s,       // when a verdict last had a loop, and how long its trips took
  trip_time: Duration = 0s,
}

pub fn Announcer.new() -> Announcer { Announcer {} }

// A loop is announced when it's found, each time that its count has doubled, and when it's over.
// A still spell is announced once, when it has outlasted the patience. A stall is announced
// when it begins and when it's over.
//
// A long history is searched seldom, so a spell or a loop may have ended, and another begun, since
// the last verdict.
pub fn Announcer.should_print(edit self, verdict: Verdict, watcher: Watcher) -> Bool {
  match verdict {
    :looping(found) => {
      @found_at = watcher.sampled_at
      @trip_time = found.trip_time
      is_same_loop = found.began <= @said_at
      if @said is :looping(repeats) and is_same_loop and found.repeats < 2 * repeats {
        return false
      }

      @said = :looping(found.repeats)
    }
    :unreadable => {
      if watcher.still_for() < watcher.rules.patience { return false }
      is_same_spell = (watcher.changed_at else 0s) <= @said_at
      if @said is :unreadable and is_same_spell { return false }
      @said = :unreadable
    }
    :stalled => {
      was_looping = replace(edit @said, :nothing) is :looping(_)
      is_same_stall =
        @stalled_at is some(stalled_at) and watcher.find_last_news_time() <= stalled_at
      @stalled_at = watcher.sampled_at
      return was_looping or not is_same_stall
    }
    :changing => {
      // An odd glimpse can take a few trips off a loop's count for a while, though it goes on.
      may_go_on = @said is :looping(_) and watcher.sampled_at - @found_at < @trip_time * 3
      if may_go_on and watcher.find_last_news_time() <= @found_at { return false }

      was_stalled = @stalled_at.take() is not none
      return replace(edit @said, :nothing) is :looping(_) or was_stalled
    }
  }

  @said_at = watcher.sampled_at
  true
}
