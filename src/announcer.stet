// Decides when a verdict is worth printing, so that a night's watch doesn't fill the screen.
import ./watcher { Verdict }

type Said = nothing | unreadable | looping(repeats: Size)

pub type Announcer { said: Said = :nothing }

pub fn Announcer.new() -> Announcer { Announcer {} }

// A loop is announced when it's found, each time that its count has doubled, and when it's over.
// A still spell is announced once, when it has outlasted the patience.
pub fn Announcer.should_print(edit self, verdict: Verdict, is_out_of_patience: Bool) -> Bool {
  match verdict {
    :looping(found) => {
      if @said is :looping(repeats) and found.repeats < 2 * repeats { return false }
      @said = :looping(found.repeats)
      true
    }
    :unreadable => is_out_of_patience and replace(edit @said, :unreadable) is not :unreadable
    :changing => replace(edit @said, :nothing) is :looping(_)
  }
}
