// Looks for the loop that best explains the end of a trail.
import ./cycle { Cycle, really_happened }
import ./fit { Fit }
import ./trail { Trail }

pub type Repeats = Int where it >= 2, "has to be at least 2"

// Returns the loop that the trail ends in, if it has been round it often enough.
pub fn find_cycle(trail: Trail, required: Repeats) -> Cycle? {
  claim if result is some(found) {
    really_happened(found, trail.visits) and required <= found.trips.size <= trail.visits.size
  }

  // The choice ignores `required`, or a part of the real loop could be reported before its time.
  best = try best_cycle(trail)
  if not best.is_borne_out(trail.visits) { panic("the search made up its evidence") }
  if best.trips.size >= required { best } else { none }
}

// Revisions usually settle in two or three rounds, but nothing says that they have to.
const max_rounds = 8

fn best_cycle(trail: Trail) -> Cycle? {
  var best: Cycle? = none, best_score = 0, tried = Set<List<Size>>()
  for first_guess in guesses(trail.visits) {
    var guess = first_guess
    for _ in 0..max_rounds {
      if guess.is_empty() or not tried.add(from_lowest(guess)) { break }
      fit = Fit.of(guess, trail) else break
      if fit.score > best_score and fit.has_every_step_twice() {
        best = fit.cycle()
        best_score = fit.score
      }

      guess = fit.revised
    }
  }

  best
}

const anchor_count = 12

// The pairs of a step's visits, counted back from its latest, between which a trip may lie. The
// wide ones are for a step that comes more than once in a trip.
const spans: List<(Size, Size)> = [(0, 1), (1, 2), (2, 3), (0, 2), (0, 3)]

// Returns what happened between the visits to each of the latest steps, newest first.
fn guesses(visits: [Size]) -> List<List<Size>> {
  var anchors = Map<Size, List<Size>>()
  for at in reverse 0..visits.size {
    if anchors.size < anchor_count or anchors.has(visits[at]) {
      edit seen_at = anchors.get_or_insert(visits[at], [])
      if seen_at.size < 4 { seen_at.push(at) }
    }
  }

  var found = List<List<Size>>()
  for _, seen_at in anchors {
    for (newer, older) in spans {
      if older < seen_at.size {
        found.push(visits[seen_at[older]..seen_at[newer]].reversed())
      }
    }
  }

  found
}

// Turns a ring to begin at its lowest step, so that it isn't tried once for each step in it.
fn from_lowest(ring: [Size]) -> List<Size> {
  lowest = ring.find_min_by(step => step) else panic("a guess has at least one step")
  ring[lowest..] + ring[..lowest]
}
