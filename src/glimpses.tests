import ./examples { reads }
import ./state { File }

// Each word is a sample. A number is an offset in the score, "-" is a state with no files, and "="
// shows no change. Returns the steps in the same way, with a blur as its range.
fn steps_of(words: Str) -> Text {
  var glimpses = Glimpses.new()
  for word in "{words} -".words() {
    if word == "=" {
      glimpses.rest()
    } else {
      files: List<File> = if word.to_int() is some(offset) {
        [reads("/m/score.ly", offset)]
      } else {
        []
      }

      glimpses.visit(State { files }, 0s)
    }
  }

  trail = glimpses.trail
  trail.visits
    .map(step => match trail.last_state(step) {
      some(last) => "{word_for(trail.state(step))}..{word_for(last)}"
      none => word_for(trail.state(step))
    })
    .join(" ")
}

fn word_for(state: State) -> Text {
  if state.files is [file] { "{file.offset}" } else { "-" }
}

test steps_of {
  // Only a glimpse within the range that's been seen is a blur, and it's one visit.
  "0 - 90 - 50"           => "0 - 90 - 0..90"
  "0 - 90 - 50 - 99 - 60" => "0 - 90 - 0..99 - 99 - 0..99"

  // A state that lasts, or that was seen before, is itself.
  "0 - 90 - 50 ="         => "0 - 90 - 50"
  "0 - 90 - 0"            => "0 - 90 - 0"

  // A blur covers a short move forward, but not a long one, a move back or new ground.
  "0 - 90 - 10 20 30"     => "0 - 90 - 0..90"
  "0 - 90 - 10 20 30 40"  => "0 - 90 - 0..90 40"
  "0 - 90 - 10 30 20"     => "0 - 90 - 0..90 20"
  "0 - 90 - 10 95"        => "0 - 90 - 0..90 95"

  // The third move the same way is creeping.
  "0 - 90 - 80 - 70 - 60" => "0 - 90 - 0..90 - 0..90 - 60"
}
